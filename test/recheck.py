#!/usr/bin/env python3
"""Plans a large floor with the built program, and rechecks what it prints, in SI units."""
import math
import random
import subprocess

from common import PROGRAM, rows_under, save

rng = random.Random(1)
KERF = 3


def any_room(number):
    return dict(room=f"R{number}", span_mm=rng.randint(1500, 5000), width_mm=rng.randint(500, 8000),
                bearing_mm=50, dead_kpa=rng.randint(300, 1200) / 1000, live_kpa=rng.choice([1.5, 5]),
                safety_factor=2.4, max_gap_mm=rng.randint(350, 600), sag_ratio=rng.choice([250, 360]),
                min_hz=rng.choice([0, 8, 12]), max_sag_mm=rng.choice(["", 10]))


def any_timber(number):
    breadth, depth = rng.randint(35, 100), rng.randrange(100, 400, 20)
    length = rng.randrange(2400, 7201, 300)
    timber = dict(grade=f"G{number}", breadth_mm=breadth, depth_mm=depth, length_mm=length,
                  price=round(breadth * depth * length * rng.uniform(5, 9) / 1e7, 2),
                  bending_mpa=rng.randint(14, 40), shear_mpa=rng.randint(10, 45) / 10,
                  stiffness_mpa=rng.randint(7000, 14000), density_kg_m3=rng.randint(350, 550))
    if number % 20 == 0:  # It's free, so it would win if it were allowed to.
        timber[rng.choice(["bending_mpa", "shear_mpa", "stiffness_mpa", "density_kg_m3"])] = ""
        timber["price"] = 0
    return timber


def shares(room, timber, gap):
    span = (room["span_mm"] + room["bearing_mm"]) / 1e3
    b, d = timber["breadth_mm"] / 1e3, timber["depth_mm"] / 1e3
    dead = room["dead_kpa"] * gap + timber["density_kg_m3"] * 9.81 * b * d
    load = dead + room["live_kpa"] * gap
    rigidity = timber["stiffness_mpa"] * 1e6 * b * d**3 / 12
    limit = min(span / room["sag_ratio"], (room["max_sag_mm"] or math.inf) / 1e3)
    hz = math.pi / (2 * span**2) * math.sqrt(rigidity * 9.81 / dead)
    factor = room["safety_factor"]
    return {
        "strength (bending)": factor * load * span**2 / 8 / (b * d * d / 6) / timber["bending_mpa"] / 1e6,
        "strength (shear)": factor * 1.5 * load * span / 2 / (b * d) / timber["shear_mpa"] / 1e6,
        "sag": 5 * load * span**4 / (384 * rigidity) / limit,
        "bounce": (room["min_hz"] / hz) ** 2,
    }


rooms = [any_room(number) for number in range(1000)]
stock = [any_timber(number) for number in range(100_000)]
for name, records in [("rooms.csv", rooms), ("stock.csv", stock)]:
    save(name, ",".join(records[0]), (record.values() for record in records), ending="\r\n")
command = [PROGRAM, "plan", "rooms.csv", "stock.csv", "--spacings", "200-600"]
output = subprocess.run(command, check=True, capture_output=True, text=True).stdout

cuts = rows_under("Cutting list", output)[1:]
checks = rows_under("Share of", output)[1:]
marks = rows_under("Marks", output)
assert len(cuts) == len(checks) == len(marks) == len(rooms)

depths, governing, cents = set(), set(), 0
for room, cut, check, (name, placed) in zip(rooms, cuts, checks, marks):
    assert room["room"] == cut[0] == check[0] == name
    timber = stock[int(cut[1].split("G")[1])]
    assert "" not in timber.values(), cut
    depths.add(timber["depth_mm"])

    at = [int(mark) for mark in placed.split()]
    gaps = [b - a for a, b in zip(at, at[1:])]
    assert at[0] == 0 and at[-1] + timber["breadth_mm"] == room["width_mm"], name
    assert timber["breadth_mm"] <= min(gaps) and max(gaps) <= int(check[1]) <= room["max_gap_mm"], name

    used = shares(room, timber, int(check[1]))
    assert max(used.values()) <= 1 + 1e-12, (name, used)
    for share, shown in zip(used.values(), check[2:6]):
        assert -1e-9 <= float(shown[:-1]) - 100 * share <= 0.11, (check, used)
    assert float(check[2 + list(used).index(check[6])][:-1]) == max(float(c[:-1]) for c in check[2:6])
    governing.add(check[6])

    count, length, board, per_board, boards = map(int, cut[2:])
    assert count == len(at) <= per_board * boards, cut
    assert length == room["span_mm"] + 2 * room["bearing_mm"], cut
    assert per_board * length + (per_board - 1) * KERF <= board == timber["length_mm"], cut
    cents += boards * round(100 * timber["price"])

assert len(depths) == 1 and len(governing) == 4, (depths, governing)
totals = [float(row[2]) for row in rows_under("Layouts", output)[1:] if len(row) == 8]
assert totals == sorted(totals) and round(100 * totals[0]) == cents
assert round(100 * float(rows_under("Boards to buy", output)[-1][1])) == cents


def fault(room, timber, at):
    """Says why joists can't be fixed at these marks, if they can't."""
    gaps = [b - a for a, b in zip(at, at[1:])]
    if min(gaps) < timber["breadth_mm"]:
        return "overlap"
    if max(gaps) > room["max_gap_mm"]:
        return "gap"
    used = shares(room, timber, max(gaps))
    return max(used, key=used.get) if max(used.values()) > 1 else None


def without_marks(output):
    return [part for part in output.split("\n\n") if not part.startswith("Marks")]


def plan_at(spacings, *options):
    return subprocess.run([*command[:-1], spacings, *options], check=True, capture_output=True, text=True).stdout


# A room is rounded unless that would break a limit, and each limit stops some room. A range of
# spacings evens out the gaps, so it takes a single one to bring the last two joists close.
faults = set()
for spacings in ["200-600", "337"]:
    plain = plan_at(spacings)
    timbers = [stock[int(cut[1].split("G")[1])] for cut in rows_under("Cutting list", plain)[1:]]
    for step in [2, 5, 10, 25, 37, 50]:
        expected = []
        for room, timber, (name, placed) in zip(rooms, timbers, rows_under("Marks", plain)):
            exact = [int(mark) for mark in placed.split()]
            moved = [0, *(step * math.ceil(mark / step - 0.5) for mark in exact[1:-1]), exact[-1]]
            found = fault(room, timber, moved)
            faults.add(found)
            expected.append([name, " ".join(map(str, exact if found else moved))])
        rounded = plan_at(spacings, "--round", str(step))
        assert rows_under("Marks", rounded) == expected, (spacings, step)
        assert without_marks(rounded) == without_marks(plain), (spacings, step)
assert faults == {None, "overlap", "gap", *governing}, faults
