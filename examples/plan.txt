Layouts with a common depth, cheapest first
Depth   Total  Room         Joist       Spacing    Cost  Governs
  220  645.70  Living room  45x220 C24      600  321.00  sag
               Kitchen      45x220 C24      450  241.00  bounce
               Store        45x220 C16      600   83.70  strength (bending)
  195  731.40  Living room  45x195 C24      450  358.80  sag
               Kitchen      45x195 C24      300  289.80  bounce
               Store        45x195 C24      600   82.80  strength (bending)
  245  883.20  Living room  45x245 C24      600  384.00  strength (bending)
               Kitchen      45x245 C24      450  384.00  bounce
               Store        45x245 C24      600  115.20  strength (bending)

At depth 145, nothing passes in: Living room, Kitchen
At depth 300, nothing passes in: Kitchen
Left out for a missing value: 1 line of the supplier's list

Cutting list for depth 220
Room         Joist       Count  Cut to  Board  Per board  Boards
Living room  45x220 C24     10    4300   4800          1      10
Kitchen      45x220 C24     10    3400   3600          1      10
Store        45x220 C16      6    2200   4800          2       3

Share of each limit that's used
Room         Spacing  Bending  Shear    Sag  Bounce  Governs
Living room      600    77.2%  24.0%  85.8%   67.0%  sag
Kitchen          450    48.6%  19.2%  50.4%   83.3%  bounce
Store            600    79.7%  40.8%  33.8%    6.0%  strength (bending)

Boards to buy
Joist       Board  Boards  Price    Cost
45x220 C24   4800      10  32.10  321.00
45x220 C24   3600      10  24.10  241.00
45x220 C16   4800       3  27.90   83.70
Total                             645.70

Marks, from the first wall to each joist's near face
Living room  0 600 1200 1800 2400 3000 3600 4200 4800 5055
Kitchen      0 450 900 1350 1800 2250 2700 3150 3377 3605
Store        0 600 1200 1800 2107 2415

These are simple beam formulas. Have an engineer check the floor before you build.
