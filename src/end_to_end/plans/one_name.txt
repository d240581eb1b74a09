Layouts with a common depth, cheapest first
Depth   Total  Room         Joist       Spacing    Cost  Governs
  220  480.00  Living room  45x220 LVL      600  360.00  sag
               Study        45x220 LVL      600  120.00  sag

Cutting list for depth 220
Room         Joist       Count  Cut to  Board  Per board  Boards
Living room  45x220 LVL     10    4300   4800          1      10
Study        45x220 LVL      6    3500   3600          1       6

Share of each limit that's used
Room         Spacing  Bending  Shear    Sag  Bounce  Governs
Living room      600    42.4%  23.0%  68.0%   54.8%  sag
Study            600    28.0%  18.7%  36.4%   23.8%  sag

Boards to buy
Joist       Board  Boards  Price    Cost
45x220 LVL   4800      10  36.00  360.00
45x220 LVL   3600       6  20.00  120.00
Total                             480.00

Marks, from the first wall to each joist's near face
Living room  0 600 1200 1800 2400 3000 3600 4200 4800 5055
Study        0 600 1200 1800 2400 2955

These are simple beam formulas. Have an engineer check the floor before you build.
