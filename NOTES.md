# Notes

## Open questions
None.

## Rules that must always hold
1. A joist or a pair that's proposed to me passes every limit that I gave, with its parts of my loads,
   when the plain version rechecks it.
2. No two neighboring joists are further apart than I allowed, even at the last one. They're at whole
   millimeters, they reach both walls, and no joist or twin overlaps another.
3. Timber with a missing strength value never counts as a pass.
4. A plan frames every one of my rooms, all at the same depth.
5. The boards that I'm told to buy are enough to cut every joist and twin, saw cuts included.
6. I'm never shown a dearer plan, or none, when a cheaper one of that depth passes.
7. No weight is lost: a load's parts add up to at least its weight.
8. A joist has a twin only if it takes a part of a load and fails alone.
9. `--round` changes nothing in a plan but its marks, and every joist still has one.
10. `--round MM` moves no mark by as much as MM.
11. Every room and load in the files that I name counts, or the run is refused.
12. A joist or pair that passes for bounce is at or above `min_hz` as a simply supported beam, with its
    parts where they stand.
13. The cutting list never gives one name to timbers of different strengths.

## Other rules
- The allowed gap is measured between centers.
- Each room has to give a `safety_factor`, with no default, since a supplier's strengths may be raw.
- Bounce is the joist's lowest natural frequency under the dead load. A footstep isn't checked.
- Every joist of a plan has exactly the same depth, with no packing. Breadth, grade and spacing may
  differ from room to room.
- Each room buys its own boards, all from one line of the supplier's list. Lengths aren't mixed and
  offcuts aren't shared, and rule 6 is about such plans.
- `plan` needn't visit each spacing where solving for the widest settles the closer ones. `compare`
  works out every row.
- The formulas use the clear span plus one bearing, and a joist is cut to the span plus two.
- Every joist is checked at the full spacing, even one by a wall.
- There's a joist against each wall, and only the last gap is short. If the last two joists would
  overlap, the last two gaps share what's left.
- A spacing or a room that's narrower than two joists is "too crowded", even if it meets every limit.
- A tie in cost goes to fewer joists, then to the supplier's earlier line, then to the closer spacing.
  A tie between depths goes to the shallower.
- Percentages are rounded up to a tenth. If two are equal, the one further left governs.
- A strength that's 0 or isn't a number refuses the whole file. Only a blank means "missing".
- An unknown column is refused in the rooms, where it may be a misspelled limit, and ignored in the
  stock, even if its name is repeated. A known column can't be given twice, and two rooms can't have
  the same name.
- A line break in a name or a grade is an LF or a CR. It's refused with the file and the line where its
  record starts, even if the rest of that record is blank.
- Numbers have ranges far beyond any timber floor's, such as a span of 30 m, and a refusal gives the
  range.
- For rule 13, grades that differ only in invisible characters, the kind of blank or how an accent is
  stored are one name, and `LVL` and `lvl` are two. A grade that reads as another timber's name with
  its strengths gets its own after it, unless they're the same.
- `compare` lists what passes first, from the cheapest, and repeats its header every 1,000 rows.

### Loads
- A load weighs 0.001 to 100 kN, and a room has up to 100, whose names may repeat. They're counted
  through the `--loads` files in order. An unknown room, a 101st load, or a rectangle that's empty,
  backwards or beyond the width or the span is refused with its file and line.
- The loads are read as the rooms are, and a room's name is matched as `--room` matches it. A file
  with just the header has no loads, but one that lacks a column is refused.
- The joists are laid out as if there were no loads. Each bit of a load goes to the two joists beside
  it by the lever rule, between their centers, and outside an end joist's center it all goes to that
  joist. Each joist's part of each load, P, is rounded up to whole newtons.
- Take a load that's c long, with its middle a and b from the bearings' middles, and L = a + b. For
  bending and sag it adds 4Pab(2L − c)/L⁴ to the dead load, rounded up to whole N/m. For shear it
  instead adds P·max(a, b)/L to the force, rounded up to whole newtons. Each load is rounded alone.
- For bounce, a part adds the smaller of P/c and 32.5·P·(a²b² + (a² − 4ab + b²)c²/12 + c⁴/80)/L⁵, which
  is Dunkerley's rule, to the dead load. That's rounded up to whole N/m, for each load alone too.
- A joist that takes a part and fails alone gets one twin, even if it would fail without that part.
  The pair has twice the breadth and twice the one's own weight, and carries what the one did.
- Working from the first wall, a twin lies against its joist's near face, or else its far face. If
  neither has room, that's "too crowded", whether or not anything is over a limit too.
- Twins count as joists in counts, boards, costs, ties and marks.
- Each of a room's percentages is the worst among its joists, with pairs checked as pairs.
- "Joists under the loads" lists each joist that takes a part, and is left out if there are no loads.
- In `compare`, a loaded room's row that's refused for any reason but "over a limit" has "-" for its
  cost, and "?" for its percentages and what governs.

### Round marks
- `plan --round MM` takes a whole number from 1 to 50, and the default of 1 gives the exact marks. Any
  other value is refused, and `compare` refuses the option.
- Each exact mark goes to the nearest multiple of MM from the first wall, and toward that wall if it's
  halfway. The two joists against the walls stay, and a room with loads keeps its exact marks.
- A room also keeps all its exact marks if rounding would make two joists overlap, or open a gap that's
  wider than I allowed, or at which the joist fails a check. As with the spacing, a joist is checked
  as if the widest gap were on both sides of it. The plan has no remark on that, and the other rooms
  are still rounded.
- A rounded gap may be wider than the printed spacing. The percentages are still those at the spacing.
