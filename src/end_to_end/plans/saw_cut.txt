Layouts with a common depth, cheapest first
Depth   Total  Room    Joist       Spacing    Cost  Governs
  145  171.00  Store   45x145 C24      600   57.00  strength (bending)
               Pantry  45x145 C24      600  114.00  strength (bending)

Cutting list for depth 145
Room    Joist       Count  Cut to  Board  Per board  Boards
Store   45x145 C24      6    2198   4401          2       3
Pantry  45x145 C24      6    2199   4401          1       6

Share of each limit that's used
Room    Spacing  Bending  Shear    Sag  Bounce  Governs
Store       600    44.9%  18.2%  37.8%   14.7%  strength (bending)
Pantry      600    45.0%  18.2%  37.9%   14.7%  strength (bending)

Boards to buy
Joist       Board  Boards  Price    Cost
45x145 C24   4401       9  19.00  171.00
Total                             171.00

Marks, from the first wall to each joist's near face
Store   0 600 1200 1800 2107 2415
Pantry  0 600 1200 1800 2107 2415

These are simple beam formulas. Have an engineer check the floor before you build.
