Layouts with a common depth, cheapest first
Depth   Total  Room      Joist       Spacing    Cost  Governs
  195  310.50  Bathroom  45x195 C24      600  186.30  strength (bending)
               Bedroom   45x195 C24      600  124.20  strength (bending)
  245  345.60  Bathroom  45x245 C24      600  172.80  bounce
               Bedroom   45x245 C24      600  172.80  strength (bending)

At depth 120, nothing passes in: Bathroom, Bedroom

Cutting list for depth 195
Room      Joist       Count  Cut to  Board  Per board  Boards
Bathroom  45x195 C24      9    3400   3600          1       9
Bedroom   45x195 C24      6    3100   3600          1       6

Share of each limit that's used
Room      Spacing  Bending  Shear    Sag  Bounce  Governs
Bathroom      600    70.4%  24.6%  68.7%   64.7%  strength (bending)
Bedroom       600    50.5%  19.4%  44.8%   25.2%  strength (bending)

Joists under the loads
Room      Mark  Twin  Newtons  Bending  Shear    Sag  Bounce  Governs
Bathroom     0    45     1383    46.5%  14.5%  45.4%   58.8%  bounce
Bathroom   600   555     1597    48.9%  15.1%  47.7%   64.7%  bounce
Bathroom  1200     -       22    61.3%  21.4%  59.9%   38.0%  strength (bending)
Bathroom  1800  1755     2363    49.0%  17.0%  47.8%   59.4%  bounce
Bathroom  2400     -      638    70.4%  24.6%  68.7%   57.8%  strength (bending)

Boards to buy
Joist       Board  Boards  Price    Cost
45x195 C24   3600      15  20.70  310.50
Total                             310.50

Marks, from the first wall to each joist's near face
Bathroom  0 45 555 600 1200 1755 1800 2400 3000
Bedroom   0 600 1200 1800 2400 2455

These are simple beam formulas. Have an engineer check the floor before you build.
