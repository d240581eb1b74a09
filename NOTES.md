# Notes

## Open questions
- **Is the "allowed gap" measured between centers, or between faces?** It's taken between centers,
  as makers of floor boards quote it. That's the stricter reading.
- **Are a supplier's strengths ready for design, or raw?** It varies, so each room has to give a
  `safety_factor`, and there's no default.
- **What is "bounce"?** It's taken as the joist's lowest natural frequency under the dead load. The
  dip under a single footstep isn't checked.
- **Does "a common floor depth" allow packing?** It's taken not to: every joist of a plan has exactly
  the same depth, though breadth, grade and spacing may differ from room to room.

## Rules that must always hold
1. A joist that's proposed to me passes every limit that I gave, when the plain version rechecks it.
2. No two neighboring joists are further apart than I allowed, even at the last one. They're at whole
   millimeters, they reach both walls, and they don't overlap.
3. Timber with a missing strength value never counts as a pass.
4. A plan frames every one of my rooms, all at the same depth.
5. The boards that I'm told to buy are enough to cut every joist, saw cuts included.
6. I'm never shown a dearer plan, or none, when a cheaper one of that depth passes.
