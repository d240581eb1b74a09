#!/usr/bin/env python3
"""Runs large inputs through the built program, where real cores share the work."""
import os
import random
import subprocess
import time
import zlib

from common import PROGRAM, ROOMS, STOCK, save

rng = random.Random(2)
GRADES = [("C16", 16, 3.2, 8000, 370), ("C24", 24, 4, 11000, 420), ("Laminated", 44, 4.2, 13800, 510)]


def any_room(number):
    return [f"R{number}", rng.randint(1200, 5600), rng.randint(1200, 8000), 50, 0.5, 1.5, 2.4,
            rng.randint(400, 600), rng.choice([250, 360]), rng.choice([0, 8])]


def any_timber():
    grade, *values = rng.choice(GRADES)
    if rng.random() < 0.03:
        values[rng.randrange(4)] = ""
    size = [rng.choice([38, 45, 90]), rng.choice([95, 195, 245, 360]), rng.randrange(2400, 7201, 300)]
    price = size[0] * size[1] * size[2] * rng.uniform(5, 8) / 1e7
    return [grade, *size, f"{price:.2f}", *values]


def command(*args):
    return [PROGRAM, *args, "--spacings", "300-600"]


def summary(args, cores, pause=0):
    """Returns the output's checksum and its number of lines."""
    read_end, write_end = os.pipe()
    os.set_blocking(write_end, pause == 0)
    env = {**os.environ, "STET_CORES": str(cores)}
    process = subprocess.Popen(command(*args), stdout=write_end, env=env)
    os.close(write_end)
    time.sleep(pause)
    checksum = lines = 0
    with open(read_end, "rb") as output:
        while block := output.read(1 << 20):
            checksum, lines = zlib.crc32(block, checksum), lines + block.count(b"\n")
    assert process.wait() == 0, args
    return checksum, lines


rooms = [any_room(number) for number in range(2000)]
stock = [any_timber() for _ in range(200_000)]

# The quotes send every line to the csv library, and a pipe is read whole.
save("rooms.csv", ROOMS, rooms)
save("stock.csv", STOCK, stock)
save("quoted_rooms.csv", ROOMS, rooms, '"')
save("quoted_stock.csv", STOCK, stock, '"')
plan = summary(["plan", "rooms.csv", "stock.csv"], 4)
assert plan == summary(["plan", "rooms.csv", "stock.csv"], 1)
assert plan == summary(["plan", "quoted_rooms.csv", "quoted_stock.csv"], 4)
with open("stock.csv", "rb") as file:
    piped = subprocess.run(command("plan", "rooms.csv", "/dev/stdin"), input=file.read(),
                           capture_output=True, check=True)
assert zlib.crc32(piped.stdout) == plan[0]

# A mistake far into the list is still reported with its line.
stock[150_000][2] = 0
save("stock.csv", STOCK, stock)
refused = subprocess.run(command("plan", "rooms.csv", "stock.csv"), capture_output=True, text=True)
assert (refused.returncode, refused.stdout) == (2, ""), refused
assert refused.stderr == "joists: stock.csv: depth_mm: must be 1 to 2000, on line 150002\n", refused

# Each room has a title, and 602,000 rows in tables of 1,000. A blank line comes between two rooms.
save("rooms.csv", ROOMS, rooms[:12])
save("stock.csv", STOCK, stock[:2000])
compare = ["compare", "rooms.csv", "stock.csv"]
listing = summary(compare, 1)
assert listing[1] == 12 * (1 + 602_000 + 602) + 11
assert listing == summary(compare, 4)

# A reader that's slow to start loses nothing, and a full disk stops every core.
assert summary([*compare, "--room", "R0"], 4, pause=0.5) == summary([*compare, "--room", "R0"], 1)
if os.path.exists("/dev/full"):
    with open("/dev/full", "w") as full:
        stopped = subprocess.run(command(*compare), stdout=full, stderr=subprocess.PIPE, text=True)
    assert stopped.returncode == 3, stopped
    assert stopped.stderr == 'joists: the output is incomplete: "standard output": the disk is full\n'
