Layouts with a common depth, cheapest first
Depth   Total  Room     Joist       Spacing    Cost  Governs
  195  124.20  Bedroom  45x195 C24      600  124.20  strength (bending)

Cutting list for depth 195
Room     Joist       Count  Cut to  Board  Per board  Boards
Bedroom  45x195 C24      6    3100   3600          1       6

Share of each limit that's used
Room     Spacing  Bending  Shear    Sag  Bounce  Governs
Bedroom      600    50.5%  19.4%  44.8%   25.2%  strength (bending)

Boards to buy
Joist       Board  Boards  Price    Cost
45x195 C24   3600       6  20.70  124.20
Total                             124.20

Marks, from the first wall to each joist's near face
Bedroom  0 600 1200 1800 2400 2455

These are simple beam formulas. Have an engineer check the floor before you build.
