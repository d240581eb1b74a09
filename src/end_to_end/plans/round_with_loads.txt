Layouts with a common depth, cheapest first
Depth   Total  Room      Joist       Spacing    Cost  Governs
  220  385.60  Bathroom  45x220 C24      437  216.90  bounce
               Bedroom   45x220 C24      437  168.70  strength (bending)

Cutting list for depth 220
Room      Joist       Count  Cut to  Board  Per board  Boards
Bathroom  45x220 C24      9    3400   3600          1       9
Bedroom   45x220 C24      7    3100   3600          1       7

Share of each limit that's used
Room      Spacing  Bending  Shear    Sag  Bounce  Governs
Bathroom      437    45.8%  17.9%  39.7%   65.0%  bounce
Bedroom       437    29.4%  12.7%  23.1%   13.6%  strength (bending)

Joists under the loads
Room      Mark  Twin  Newtons  Bending  Shear    Sag  Bounce  Governs
Bathroom  1311     -      285    38.8%  15.3%  33.5%   26.3%  strength (bending)
Bathroom  1748  1703     4666    45.8%  17.9%  39.7%   65.0%  bounce
Bathroom  2185     -       50    36.0%  14.2%  31.2%   20.9%  strength (bending)

Boards to buy
Joist       Board  Boards  Price    Cost
45x220 C24   3600      16  24.10  385.60
Total                             385.60

Marks, from the first wall to each joist's near face
Bathroom  0 437 874 1311 1703 1748 2185 2622 3000
Bedroom   0 425 875 1300 1750 2175 2455

These are simple beam formulas. Have an engineer check the floor before you build.
