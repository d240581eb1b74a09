Layouts with a common depth, cheapest first
Depth   Total  Room         Joist       Spacing    Cost  Governs
  210  360.00  Living room  45x210 C24      506  150.00  sag
               Passage      45x210 C24      506   60.00  strength (bending)
               Study        45x210 C24      506  150.00  strength (bending)

Cutting list for depth 210
Room         Joist       Count  Cut to  Board  Per board  Boards
Living room  45x210 C24      5    4300   4800          1       5
Passage      45x210 C24      3    2100   4800          2       2
Study        45x210 C24      5    3100   4800          1       5

Share of each limit that's used
Room         Spacing  Bending  Shear    Sag  Bounce  Governs
Living room      506    71.8%  21.3%  99.8%   66.0%  sag
Passage          506    16.7%  10.3%   9.3%    3.6%  strength (bending)
Study            506    37.0%  15.3%  30.5%   17.5%  strength (bending)

Boards to buy
Joist       Board  Boards  Price    Cost
45x210 C24   4800      12  30.00  360.00
Total                             360.00

Marks, from the first wall to each joist's near face
Living room  0 506 1012 1518 2024
Passage      0 506 552
Study        0 510 1010 1520 1855

These are simple beam formulas. Have an engineer check the floor before you build.
