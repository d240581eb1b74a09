Layouts with a common depth, cheapest first
Depth   Total  Room   Joist       Spacing    Cost  Governs
  195  186.30  Study  45x195 C24      463  186.30  strength (bending)

Cutting list for depth 195
Room   Joist       Count  Cut to  Board  Per board  Boards
Study  45x195 C24      9    3300   3600          1       9

Share of each limit that's used
Room   Spacing  Bending  Shear    Sag  Bounce  Governs
Study      463    44.6%  16.1%  42.2%   25.9%  strength (bending)

Boards to buy
Joist       Board  Boards  Price    Cost
45x195 C24   3600       9  20.70  186.30
Total                             186.30

Marks, from the first wall to each joist's near face
Study  0 450 950 1400 1850 2300 2800 3250 3667

These are simple beam formulas. Have an engineer check the floor before you build.
