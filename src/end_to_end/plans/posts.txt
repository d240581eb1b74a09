Layouts with a common depth, cheapest first
Depth  Total  Room   Joist       Spacing   Cost  Governs
  145  92.40  Store  45x145 C24      600  92.40  strength (shear)

Cutting list for depth 145
Room   Joist       Count  Cut to  Board  Per board  Boards
Store  45x145 C24      6    1800   3600          1       6

Share of each limit that's used
Room   Spacing  Bending  Shear    Sag  Bounce  Governs
Store      600    42.3%  60.5%  29.0%   17.5%  strength (shear)

Joists under the loads
Room   Mark  Twin  Newtons  Bending  Shear    Sag  Bounce  Governs
Store     0    45     8005    33.0%  60.5%  22.7%    6.4%  strength (shear)
Store   600     -      491    42.3%  18.3%  29.0%   17.5%  strength (bending)
Store  1200     -        5    30.0%  14.9%  20.6%    6.6%  strength (bending)
Store  1800  1755     8000    33.0%  60.4%  22.6%    6.3%  strength (shear)

Boards to buy
Joist       Board  Boards  Price   Cost
45x145 C24   3600       6  15.40  92.40
Total                             92.40

Marks, from the first wall to each joist's near face
Store  0 45 600 1200 1755 1800

These are simple beam formulas. Have an engineer check the floor before you build.
