Layouts with a common depth, cheapest first
Depth   Total  Room      Joist       Spacing    Cost  Governs
  195  144.90  Store     45x195 C24      600  124.20  strength (bending)
               Cupboard  45x195 C24      600   20.70  strength (bending)

Cutting list for depth 195
Room      Joist       Count  Cut to  Board  Per board  Boards
Store     45x195 C24      6    2200   3600          1       6
Cupboard  45x195 C24      2    1300   3600          2       1

Share of each limit that's used
Room      Spacing  Bending  Shear    Sag  Bounce  Governs
Store         600    25.1%  13.7%  15.7%    6.3%  strength (bending)
Cupboard      600     8.5%   8.0%   3.1%    0.8%  strength (bending)

Boards to buy
Joist       Board  Boards  Price    Cost
45x195 C24   3600       7  20.70  144.90
Total                             144.90

Marks, from the first wall to each joist's near face
Store     0 600 1200 1800 2110 2416
Cupboard  0 533

These are simple beam formulas. Have an engineer check the floor before you build.
