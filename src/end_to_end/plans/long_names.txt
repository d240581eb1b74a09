Layouts with a common depth, cheapest first
Depth   Total  Room         Joist       Spacing    Cost  Governs
  220  825.00  Living room  45x220 LVL      600  360.00  sag
               Kitchen      45x220 LVL      450  360.00  bounce
               Store        45x220 LVL      600   90.00  strength (bending)
               Cupboard     45x220 C16      450   15.00  strength (bending)

Cutting list for depth 220
Room         Joist                          Count  Cut to  Board  Per board  Boards
Living room  45x220 LVL (44/4.2/13800/510)     10    4300   4800          1      10
Kitchen      45x220 LVL (44/4.2/13800/510)     10    3400   4800          1      10
Store        45x220 LVL (30/4/8000/480)         6    2200   4800          2       3
Cupboard     45x220 C16                         3    1300   1300          1       3

Share of each limit that's used
Room         Spacing  Bending  Shear    Sag  Bounce  Governs
Living room      600    42.4%  23.0%  68.0%   54.8%  sag
Kitchen          450    26.7%  18.4%  40.5%   67.4%  bounce
Store            600    42.7%  32.8%  33.9%    6.2%  strength (bending)
Cupboard         450     7.6%   6.7%   2.3%    0.6%  strength (bending)

Boards to buy
Joist                          Board  Boards  Price    Cost
45x220 LVL (44/4.2/13800/510)   4800      20  36.00  720.00
45x220 LVL (30/4/8000/480)      4800       3  30.00   90.00
45x220 C16                      1300       3   5.00   15.00
Total                                                825.00

Marks, from the first wall to each joist's near face
Living room  0 600 1200 1800 2400 3000 3600 4200 4800 5055
Kitchen      0 450 900 1350 1800 2250 2700 3150 3377 3605
Store        0 600 1200 1800 2107 2415
Cupboard     0 450 855

These are simple beam formulas. Have an engineer check the floor before you build.
