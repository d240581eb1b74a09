Layouts with a common depth, cheapest first
Depth  Total  Room    Joist         Spacing   Cost  Governs
  145  24.00  Closet  45x145 First      400  24.00  strength (bending)
  170  24.00  Closet  45x170 C24        400  24.00  strength (bending)

Cutting list for depth 145
Room    Joist         Count  Cut to  Board  Per board  Boards
Closet  45x145 First      3    1600   1600          1       3

Share of each limit that's used
Room    Spacing  Bending  Shear   Sag  Bounce  Governs
Closet      400    15.8%   8.9%  9.6%    2.8%  strength (bending)

Boards to buy
Joist         Board  Boards  Price   Cost
45x145 First   1600       3   8.00  24.00
Total                               24.00

Marks, from the first wall to each joist's near face
Closet  0 400 800

These are simple beam formulas. Have an engineer check the floor before you build.
