#!/usr/bin/env python3
"""Plans from 200,000 kinds of board that all have the same hash in src/shortlist.stet."""
import itertools
import os
import subprocess

from common import PROGRAM, STOCK, save

EXAMPLE_ROOMS = os.path.join(os.path.dirname(__file__), "../examples/rooms.csv")


def folded(strengths):
    return strengths ^ (strengths << 38 | strengths >> 26) % 2**64


def colliding_lines():
    """Changes bits of a C24 joist's strengths, and then its size so as to cancel them out."""
    size, strengths = 245 << 27 | 45 << 17 | 4800, 2400 << 43 | 400 << 28 | 11000 << 11 | 420
    for ends, middle in itertools.product(range(256), range(4096)):
        change = ends << 38 | middle << 26 | ends
        s, z = strengths ^ change, size ^ folded(change)
        breadth, depth, length, shear = z >> 17 & 0x3FF, z >> 27, z & 0x1FFFF, s >> 28 & 0x7FFF
        if 0 < breadth <= 1000 and 0 < depth <= 2000 and 0 < length <= 100_000 and 0 < shear <= 20_000:
            yield "C", breadth, depth, length, 10, (s >> 43) / 100, shear / 100, 11000, s & 0x7FF


lines = list(itertools.islice(colliding_lines(), 200_000))
assert len(set(lines)) == 200_000
save("stock.csv", STOCK, lines)

# Any other list of this size takes well under a second.
planned = subprocess.run([PROGRAM, "plan", EXAMPLE_ROOMS, "stock.csv"], capture_output=True,
                         check=True, timeout=10)
assert b"Cutting list" in planned.stdout
