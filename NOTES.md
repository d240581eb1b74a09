# Notes

## Rules that must always hold
1. A joist or a pair that's proposed to me passes every limit that I gave, with its parts of my loads,
   when the plain version rechecks it. Any that passes for bounce is at or above `min_hz` as a simply
   supported beam, with its parts where they stand.
2. No two neighboring joists are further apart than I allowed, even at the last one. They're at whole
   millimeters, they reach both walls, and no joist or twin overlaps another.
3. Timber with a missing strength value never counts as a pass.
4. A plan frames every one of my rooms, all at exactly the same depth, with no packing.
5. The boards that I'm told to buy are enough to cut every joist and twin, saw cuts included.
6. I'm never shown a dearer plan, or none, when a cheaper one of that depth passes. That's among the
   plans in which each room buys its own boards, all from one line of the supplier's list.
7. Every room and load in the files that I name counts, or the run is refused. No weight is lost in
   sharing a load: its parts add up to at least its weight.
8. A joist has a twin only if it takes a part of a load and fails alone.
9. `--round MM` changes nothing in a plan but its marks. Every joist still has one, and none moves by
   as much as MM.
10. The cutting list never gives one name to timbers of different strengths.

## Other rules

### Reading the files
- A strength that's 0 or isn't a number refuses the whole file. Only a blank means "missing".
- Numbers have ranges far beyond any timber floor's, such as a span of 30 m, and a refusal gives the
  range.
- An unknown column is refused in the rooms and the loads, where it may be a misspelled limit. Only a
  column that's ignored may be given twice.
- Two rooms can't have the same name, though two loads can. A load's room is matched as `--room`
  matches it.
- A line break in a name or a grade is an LF or a CR. Its refusal gives the file and the line where its
  record starts, even if the rest of that record is blank.
- A file of loads with just the header has no loads, but one that lacks a column is refused.
- A load is refused with its file and line if its room is unknown or already full, counting through
  the `--loads` files in order, or if its rectangle is empty, backwards or beyond the width or the span.

### Checks and layout
- The formulas use the clear span plus one bearing, and a joist is cut to the span plus two.
- Every joist is checked at the full spacing, even one by a wall. To decide whether a room can be
  rounded, a joist is checked as if the widest gap were on both sides of it.
- There's a joist against each wall, and only the last gap is short. If the last two joists would
  overlap, the last two gaps share what's left.
- A spacing or a room that's narrower than two joists is "too crowded", even if it meets every limit.
- Breadth, grade and spacing may differ from room to room.
- `plan` needn't visit each spacing where solving for the widest settles the closer ones. `compare`
  works out every row.
- A tie in cost goes to fewer joists, then to the supplier's earlier line, then to the closer spacing.
  A tie between depths goes to the shallower.

### Loads
- Each bit of a load goes to the two joists beside it by the lever rule, between their centers, and
  outside an end joist's center it all goes to that joist. Each joist's part of each load, P, is
  rounded up to whole newtons.
- Take a load that's c long, with its middle a and b from the bearings' middles, and L = a + b. For
  bending and sag it adds 4Pab(2L − c)/L⁴ to the dead load, rounded up to whole N/m. For shear it
  instead adds P·max(a, b)/L to the force, rounded up to whole newtons. Each load is rounded alone.
- For bounce, a part adds the smaller of P/c and 32.5·P·(a²b² + (a² − 4ab + b²)c²/12 + c⁴/80)/L⁵, which
  is Dunkerley's rule, to the dead load. That's rounded up to whole N/m, for each load alone too.
- A joist gets one twin at most, and gets it even if it would fail without its part. The pair has
  twice the breadth and twice the one's own weight, and carries what the one did. Twins count as joists
  in a tie.
- Working from the first wall, a twin lies against its joist's near face, or else its far face. If
  neither has room, that's "too crowded", whether or not anything is over a limit too.

### What's printed
- If two percentages are equal once they're rounded, the one further left governs.
- For rule 10, grades that differ only in invisible characters, the kind of blank or how an accent is
  stored are one name, and `LVL` and `lvl` are two. A grade that reads as another timber's name with
  its strengths gets its own after it, unless they're the same.
- "Joists under the loads" lists each joist that takes a part, and is left out if there are no loads.
- The plan has no remark on a room that `--round` leaves at its exact marks. `compare` refuses `--round`.
- `compare` repeats its header every 1,000 rows.
- In `compare`, a loaded room's row that's refused for any reason but "over a limit" has "-" for its
  cost, and "?" for its percentages and what governs.
