Layouts with a common depth, cheapest first
Depth   Total  Room     Joist       Spacing    Cost  Governs
  195  289.80  Bedroom  45x195 C24      491  124.20  strength (bending)
               Study    45x195 C24      524  165.60  strength (bending)
  220  337.40  Bedroom  45x220 C24      491  144.60  strength (bending)
               Study    45x220 C24      524  192.80  strength (bending)

Cutting list for depth 195
Room     Joist       Count  Cut to  Board  Per board  Boards
Bedroom  45x195 C24      6    3100   3600          1       6
Study    45x195 C24      8    3300   3600          1       8

Share of each limit that's used
Room     Spacing  Bending  Shear    Sag  Bounce  Governs
Bedroom      491    41.6%  16.0%  36.9%   21.1%  strength (bending)
Study        524    50.2%  18.1%  47.6%   28.8%  strength (bending)

Boards to buy
Joist       Board  Boards  Price    Cost
45x195 C24   3600      14  20.70  289.80
Total                             289.80

Marks, from the first wall to each joist's near face
Bedroom  0 490 980 1470 1960 2455
Study    0 520 1050 1570 2100 2620 3140 3667

These are simple beam formulas. Have an engineer check the floor before you build.
