Layouts with a common depth, cheapest first
Depth   Total  Room         Joist       Spacing    Cost  Governs
  220  417.30  Living room  45x220 C24      600  417.30  bounce

Cutting list for depth 220
Room         Joist       Count  Cut to  Board  Per board  Boards
Living room  45x220 C24     13    4300   4800          1      13

Share of each limit that's used
Room         Spacing  Bending  Shear    Sag  Bounce  Governs
Living room      600    78.9%  24.5%  86.6%   93.1%  bounce

Joists under the loads
Room         Mark  Twin  Newtons  Bending  Shear    Sag  Bounce  Governs
Living room     0    45      806    50.9%  14.3%  55.8%   74.9%  bounce
Living room   600   555      695    49.4%  14.0%  54.2%   69.7%  bounce
Living room  2400     -      110    78.9%  24.5%  86.6%   72.3%  sag
Living room  3000  2955     2375    57.5%  17.8%  63.1%   93.1%  bounce
Living room  3600     -       16    77.5%  24.1%  85.0%   67.8%  sag

Boards to buy
Joist       Board  Boards  Price    Cost
45x220 C24   4800      13  32.10  417.30
Total                             417.30

Marks, from the first wall to each joist's near face
Living room  0 45 555 600 1200 1800 2400 2955 3000 3600 4200 4800 5055

These are simple beam formulas. Have an engineer check the floor before you build.
