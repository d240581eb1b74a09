Layouts with a common depth, cheapest first
Depth   Total  Room      Joist       Spacing    Cost  Governs
  220  321.00  Bathroom  45x220 C24      600  321.00  bounce

Cutting list for depth 220
Room      Joist       Count  Cut to  Board  Per board  Boards
Bathroom  45x220 C24     10    3700   4800          1      10

Share of each limit that's used
Room      Spacing  Bending  Shear    Sag  Bounce  Governs
Bathroom      600    80.3%  26.6%  75.7%   98.6%  bounce

Joists under the loads
Room      Mark  Twin  Newtons  Bending  Shear    Sag  Bounce  Governs
Bathroom  3000     -      386    64.3%  22.5%  60.6%   55.9%  strength (bending)
Bathroom  3600  3555     2380    51.9%  16.4%  49.0%   80.3%  bounce
Bathroom  4200     -     1236    80.3%  26.6%  75.7%   98.6%  bounce

Boards to buy
Joist       Board  Boards  Price    Cost
45x220 C24   4800      10  32.10  321.00
Total                             321.00

Marks, from the first wall to each joist's near face
Bathroom  0 600 1200 1800 2400 3000 3555 3600 4200 4255

These are simple beam formulas. Have an engineer check the floor before you build.
