# Notes

## Open questions
- **Is the "allowed gap" measured between centers, or between faces?** It's taken between centers,
  as makers of floor boards quote it. That's the stricter reading.
- **Are a supplier's strengths ready for design, or raw?** It varies, so each room has to give a
  `safety_factor`, and there's no default.
- **What is "bounce"?** It's taken as the joist's lowest natural frequency under the dead load. The
  dip under a single footstep isn't checked, and a light floor does well on frequency. Over 3 m at
  0.15 kPa, a 45x145 C24 uses 21% of an 8 Hz limit, though 1 kN bends one such joist by 4.7 mm.
- **Does "a common floor depth" allow packing?** It's taken not to: every joist of a plan has exactly
  the same depth, though breadth, grade and spacing may differ from room to room.
- **How economical is "economical"?** Each room buys its own boards, all from one line of the
  supplier's list. One room's offcuts aren't used in another, and rule 6 is about such plans. Mixing
  lengths can be cheaper: five joists take three double boards at 27.60, or 82.80, where two of those
  and a single at 17.00 make 72.20. Two such rooms buy six boards, where five would do.
- **May joists be closer than twice their breadth?** It's taken that they may not, which leaves room
  to move the last but one. So a 160 mm joist at 300 mm is "too crowded" and no plan uses it, even if
  it meets every limit. The alternative is to refuse only joists that would overlap.
- **Do the SIMD loops have to visit "every combination" one by one?** They're taken not to. For
  `plan`, they apply the four formulas to every size and set of strengths in every room, solved for
  the widest spacing, which settles all the closer ones. `compare` works out every row.

## Rules that must always hold
1. A joist that's proposed to me passes every limit that I gave, when the plain version rechecks it.
2. No two neighboring joists are further apart than I allowed, even at the last one. They're at whole
   millimeters, they reach both walls, and they don't overlap.
3. Timber with a missing strength value never counts as a pass.
4. A plan frames every one of my rooms, all at the same depth.
5. The boards that I'm told to buy are enough to cut every joist, saw cuts included.
6. I'm never shown a dearer plan, or none, when a cheaper one of that depth passes.

## Other rules
- The formulas use the clear span plus one bearing, and a joist is cut to the span plus two.
- Every joist is checked at the full spacing, even one by a wall.
- There's a joist against each wall, and only the last gap is short. If the last two joists would
  overlap, the last two gaps share what's left.
- A spacing or a room that's narrower than two joists is "too crowded".
- A tie in cost goes to fewer joists, then to the supplier's earlier line, then to the closer spacing.
  A tie between depths goes to the shallower.
- Percentages are rounded up to a tenth. If two are equal, the one further left governs.
- A strength that's 0 or isn't a number refuses the whole file. Only a blank means "missing".
- An unknown column is refused in the rooms, where it may be a misspelled limit, and ignored in the
  stock, even if its name is repeated. A known column can't be given twice, and two rooms can't have
  the same name.
- Numbers have ranges far beyond any timber floor's, such as a span of 30 m, and a refusal gives the
  range.
- `compare` lists what passes first, from the cheapest, and repeats its header every 1,000 rows.
