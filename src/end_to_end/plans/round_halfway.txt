Layouts with a common depth, cheapest first
Depth   Total  Room  Joist       Spacing    Cost  Governs
  195  124.20  Hall  45x195 C24      405  124.20  strength (bending)

Cutting list for depth 195
Room  Joist       Count  Cut to  Board  Per board  Boards
Hall  45x195 C24      6    3100   3600          1       6

Share of each limit that's used
Room  Spacing  Bending  Shear    Sag  Bounce  Governs
Hall      405    34.6%  13.3%  30.7%   17.9%  strength (bending)

Boards to buy
Joist       Board  Boards  Price    Cost
45x195 C24   3600       6  20.70  124.20
Total                             124.20

Marks, from the first wall to each joist's near face
Hall  0 400 810 1210 1620 1967

These are simple beam formulas. Have an engineer check the floor before you build.
