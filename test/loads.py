#!/usr/bin/env python3
"""Compares floors that have loads with a plain model, in meters and exact fractions, and times some."""
import math
import random
import subprocess
import time
from fractions import Fraction as F

from common import LOADS, PROGRAM, ROOMS, STOCK, rows_under, save

rng = random.Random(3)
CONCERNS = ["strength (bending)", "strength (shear)", "sag", "bounce"]


def run(command, rooms, stock, loads, spacings):
    save("rooms.csv", ROOMS, rooms)
    save("stock.csv", STOCK, stock)
    save("loads.csv", LOADS, loads)
    args = [command, "rooms.csv", "stock.csv", "--loads", "loads.csv", "--spacings", spacings]
    done = subprocess.run([PROGRAM, *args], capture_output=True, text=True)
    return done.returncode, done.stdout


def parts_of(load, centers):
    weight, start, end = F(str(load[2])) * 1000, load[3], load[4]
    lengths = [F(0)] * len(centers)
    lengths[0] += max(min(end, centers[0]) - start, 0)
    lengths[-1] += max(end - max(start, centers[-1]), 0)
    for at, (first, second) in enumerate(zip(centers, centers[1:])):
        low, high = F(max(start, first)), min(end, second)
        if low < high:
            way = ((low + high) / 2 - first) / (second - first)
            lengths[at] += (high - low) * (1 - way)
            lengths[at + 1] += (high - low) * way
    return [math.ceil(weight * length / (end - start)) for length in lengths]


def shares(room, timber, spacing, parts, plies):
    """In thousandths. The joist's weight and the constant for bounce are rounded as without loads."""
    _, span, _, bearing, dead_kpa, live_kpa, factor, _, sag_ratio, hz = room
    bending, shear, stiffness, density = (F(str(value)) for value in timber[5:])
    L, b, d, factor = F(span + bearing, 1000), F(timber[1], 1000), F(timber[2], 1000), F(str(factor))
    own = F(math.ceil(density * F(981, 100) * b * d * 1000), 1000)
    dead, live = F(str(dead_kpa)) * spacing + plies * own, F(str(live_kpa)) * spacing
    force, bouncing = (dead + live) * L / 2, dead
    for load, P in parts:
        a, c = F(bearing + load[5] + load[6], 2000), F(load[6] - load[5], 1000)
        dead += math.ceil(4 * P * a * (L - a) * (2 * L - c) / L**4)
        bracket = a**2 * (L - a)**2 + (a**2 - 4 * a * (L - a) + (L - a)**2) * c**2 / 12 + c**4 / 80
        bouncing += math.ceil(min(P / c, F(65, 2) * P * bracket / L**5))
        force += math.ceil(P * max(a, L - a) / L)
    b *= plies
    rigidity = stiffness * 10**6 * b * d**3 / 12
    used = [factor * (dead + live) * L**2 / 8 / (b * d * d / 6) / bending / 10**6,
            factor * force * 3 / 2 / (b * d) / shear / 10**6,
            5 * (dead + live) * L**4 / (384 * rigidity) / (L / sag_ratio),
            hz**2 * L**4 * bouncing / (12 * F(2017, 1000) * rigidity)]
    return [math.ceil(1000 * share) for share in used]


def figures(used):
    return [f"{share // 10}.{share % 10}%" for share in used] + [CONCERNS[used.index(max(used))]]


def frame(room, timber, spacing, loads):
    """Returns why there are no figures, or else the cost, the marks, the worst shares and the joists."""
    width, breadth, cut = room[2], timber[1], room[1] + 2 * room[3]
    for is_so, why in [("" in timber, "value missing"), (timber[3] < cut, "board too short"),
                       (spacing > room[7], "gap too wide"), (min(spacing, width) < 2 * breadth, "too crowded")]:
        if is_so:
            return why
    marks = [*range(0, width - breadth, spacing), width - breadth]
    if marks[-1] - marks[-2] < breadth:
        marks[-2] = (marks[-3] + marks[-1]) // 2
    by_load = [parts_of(load, [mark + F(breadth, 2) for mark in marks]) for load in loads]
    taken, every, rows = list(marks), [], []
    for at, mark in enumerate(marks):
        parts = [(load, found[at]) for load, found in zip(loads, by_load) if found[at]]
        used, twin = shares(room, timber, spacing, parts, 1), "-"
        if parts and max(used) > 1000:
            free = [place for place in (mark - breadth, mark + breadth)
                    if 0 <= place <= width - breadth and all(abs(place - it) >= breadth for it in taken)]
            if not free:
                return "too crowded"
            used, twin = shares(room, timber, spacing, parts, 2), free[0]
            taken.append(twin)
        every.append(used)
        if parts:
            rows.append([room[0], str(mark), str(twin), str(sum(P for _, P in parts)), *figures(used)])
    boards = math.ceil(F(len(taken), (timber[3] + 3) // (cut + 3)))
    return boards * timber[4], sorted(taken), [max(column) for column in zip(*every)], rows


def stretch(whole):
    size = min(rng.choice([1, 100, whole, rng.randint(1, whole)]), whole)
    start = rng.choice([0, whole - size, rng.randint(0, whole - size)])
    return start, start + size


def check_one_floor():
    room = ["Den", rng.randint(1000, 3600), rng.randint(200, 3000), rng.choice([0, 45, 50]),
            rng.randint(0, 1200) / 1000, 1.5, 2.4, rng.choice([500, 600]), 300, rng.choice([0, 8])]
    stock = [[f"G{line}", rng.choice([38, 45, 75]), 170, rng.choice([2400, 3700, 7400]), rng.randint(0, 4),
              rng.choice([12, 24, 24, 24, ""]), rng.choice([2, 4]), rng.choice([8000, 11000]), 420]
             for line in range(5)]
    loads = [["Den", "Box", rng.randint(1, rng.choice([9, 3000, 9000])) / 1000, *stretch(room[2]),
              *stretch(room[1])] for _ in range(rng.randint(1, 4))]
    spacings = sorted(rng.sample(range(90, 620), 5))
    passing, failing = [], []
    for line, timber in enumerate(stock):
        for spacing in spacings:
            start = [f"{timber[1]}x170 {timber[0]}", str(timber[3]), str(spacing)]
            found = frame(room, timber, spacing, loads)
            if isinstance(found, str):
                failing.append([*start, "-", *"?????", f"no: {found}"])
                continue
            cost, marks, worst, joists = found
            row = [*start, f"{cost}.00", *figures(worst)]
            if max(worst) > 1000:
                failing.append([*row, "no: over a limit"])
            else:
                passing.append((cost, len(marks), line, spacing, [*row, "passes"], marks, joists))

    given = [room], stock, loads, ",".join(map(str, spacings))
    code, output = run("compare", *given)
    listed = [it[4] for it in sorted(passing, key=lambda it: it[0])] + failing
    assert code == 0 and rows_under(f"Den: {len(passing)} of 25 pass", output)[1:] == listed, given
    code, output = run("plan", *given)
    assert code == (0 if passing else 1), given
    if not passing:
        return "no plan"
    cost, count, _, _, row, marks, joists = min(passing)
    assert rows_under("Cutting list", output)[1][:3] == ["Den", row[0], str(count)], given
    assert rows_under("Share of", output)[1] == ["Den", row[2], *row[4:9]], given
    assert rows_under("Joists under", output)[1:] == joists, given
    assert rows_under("Boards to buy", output)[-1] == ["Total", f"{cost}.00"], given
    assert rows_under("Marks", output) == [["Den", " ".join(map(str, marks))]], given
    return "twins" if any(joist[2] != "-" for joist in joists) else "no twins"


outcomes = [check_one_floor() for _ in range(200)]
assert all(outcomes.count(kind) >= 10 for kind in ["no plan", "twins", "no twins"]), outcomes

# Twelve rooms with three loads each, against 2,000 lines that each have a section of their own.
rooms = [[f"R{n}", rng.randint(2400, 4500), rng.randint(2400, 8000), 50, 0.5, 1.5, 2.4, 600, 300, 8]
         for n in range(12)]
stock = [["C24", rng.randint(35, 100), rng.randrange(95, 400, 25), rng.randrange(3600, 7201, 300),
          rng.randint(10, 90), 24, 4, 9000 + line, 420] for line in range(2000)]
loads = [load for name, span, width, *_ in rooms for load in [
    [name, "Bath", 3, 0, 700, 200, 1900], [name, "Wall", 6, 0, width, span // 2, span // 2 + 100],
    [name, "Stove", 2, width - 900, width - 300, 600, 1200]]]
started = time.monotonic()
assert run("plan", rooms, stock, loads, "300-600")[0] == 0
assert time.monotonic() - started < 5

# The most loads, at their heaviest, in the largest room and the smallest.
rooms = [["Most", 30000, 100000, 1000, 100, 100, 10, 5000, 10000, 100], ["Least", 1, 4, 0, 0, 0, 1, 2, 1, 0]]
stock = [["Most", 1000, 2000, 100000, 100000000, 200, 200, 100000, 2000], ["Least", 1, 1, 100000, 1, 0.01, 0.01, 1, 1]]
loads = [[name, "Lead", 100, 0, width, 0, span] for name, span, width, *_ in rooms] * 100
code, output = run("compare", rooms, stock, loads, "2,5000")
expected = frame(rooms[0], stock[1], 5000, loads[::2])
assert code == 0 and rows_under("Most", output)[4][4:9] == figures(expected[2])
assert run("plan", rooms, stock, loads, "2,5000")[0] == 1
