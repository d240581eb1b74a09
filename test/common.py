"""What the scripts share: writing the program's CSV files, and reading its tables.

Each script keeps its own model of what the program should answer.
"""
import os
import re

PROGRAM = os.environ["PROGRAM"]

ROOMS = "room,span_mm,width_mm,bearing_mm,dead_kpa,live_kpa,safety_factor,max_gap_mm,sag_ratio,min_hz"
STOCK = "grade,breadth_mm,depth_mm,length_mm,price,bending_mpa,shear_mpa,stiffness_mpa,density_kg_m3"
LOADS = "room,load,weight_kn,across_from_mm,across_to_mm,along_from_mm,along_to_mm"


def save(name, header, rows, quote="", ending="\n"):
    with open(name, "w", newline=ending) as file:
        print(header, file=file)
        for row in rows:
            print(",".join(f"{quote}{cell}{quote}" for cell in row), file=file)


def rows_under(title, output):
    """Returns the cells of each line of the table whose title starts so."""
    section = next(part for part in output.split("\n\n") if part.startswith(title))
    return [re.split(r"\s\s+", line) for line in section.splitlines()[1:]]
