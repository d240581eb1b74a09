Layouts with a common depth, cheapest first
Depth   Total  Room         Joist       Spacing    Cost  Governs
  220  385.20  Living room  45x220 C24      450  256.80  sag
               Landing      45x220 C24      600  128.40  strength (bending)
  195  414.00  Living room  45x195 C24      300  303.60  sag
               Landing      45x195 C24      600  110.40  strength (bending)

At depth 145, nothing passes in: Living room
At depth 245, nothing passes in: Landing
Left out for a missing value: 1 line of the supplier's list

Cutting list for depth 220
Room         Joist       Count  Cut to  Board  Per board  Boards
Living room  45x220 C24      8    4100   4800          1       8
Landing      45x220 C24      4    2500   4800          1       4

Share of each limit that's used
Room         Spacing  Bending  Shear    Sag  Bounce  Governs
Living room      450    53.2%  17.4%  83.4%   43.1%  sag
Landing          600    25.7%  13.9%  16.3%    7.4%  strength (bending)

Boards to buy
Joist       Board  Boards  Price    Cost
45x220 C24   4800      12  32.10  385.20
Total                             385.20

Marks, from the first wall to each joist's near face
Living room  0 450 900 1350 1800 2250 2700 2955
Landing      0 600 1200 1455

These are simple beam formulas. Have an engineer check the floor before you build.
