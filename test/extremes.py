#!/usr/bin/env python3
"""Runs the built program on rooms and timber at the ends of every range."""
import subprocess

from common import PROGRAM, ROOMS, STOCK, save


def run(command, rooms, spacings):
    save("rooms.csv", f"{ROOMS},max_sag_mm,max_depth_mm", rooms)
    done = subprocess.run([PROGRAM, command, "rooms.csv", "stock.csv", "--spacings", spacings],
                          stdout=subprocess.PIPE, text=True)
    return done.returncode, done.stdout


most = ["Most", 30000, 100000, 1000, 100, 100, 10, 5000, 10000, 100, 0.01, ""]
loose = ["Loose", 30000, 100000, 1000, 100, 100, 10, 5000, 1, 100, 1000, ""]
least = ["Least", 1, 100000, 0, 0, 0, 1, 2, 1, 0, "", ""]
save("stock.csv", STOCK, [["Most", 1000, 2000, 100000, 100000000, 200, 200, 100000, 2000],
                          ["Least", 1, 1, 1, 100000000, 0.01, 0.01, 1, 1]])

code, output = run("compare", [most, loose, least], "1-5000")
assert code == 0 and "Most: 0 of 10000 pass" in output and "Least: 1 of 10000 pass" in output, output[:2000]
code, output = run("plan", [most, loose, least], "1-5000")
assert code == 1 and "At depth 1, nothing passes in: Most, Loose" in output, output[:2000]

# The dearest room there can be has 50,000 joists and a last one, each from its own board.
code, output = run("plan", [least], "2")
assert code == 0 and "5000100000000.00" in output, output[:2000]
