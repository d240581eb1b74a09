Layouts with a common depth, cheapest first
Depth   Total  Room  Joist       Spacing    Cost  Governs
  170  140.00  Hall  45x170 C16      450  140.00  bounce

Cutting list for depth 170
Room  Joist       Count  Cut to  Board  Per board  Boards
Hall  45x170 C16     10    3500   3600          1      10

Share of each limit that's used
Room  Spacing  Bending  Shear    Sag  Bounce  Governs
Hall      450    68.7%  14.6%  72.6%   85.0%  bounce

Joists under the loads
Room  Mark  Twin  Newtons  Bending  Shear    Sag  Bounce  Governs
Hall     0    45      363    60.0%  13.5%  63.4%   62.9%  sag
Hall   450   405      659    68.7%  14.6%  72.6%   85.0%  bounce
Hall   900   855      659    68.7%  14.6%  72.6%   85.0%  bounce
Hall  1350  1305      659    68.7%  14.6%  72.6%   85.0%  bounce
Hall  1800  1755      363    60.0%  13.5%  63.4%   62.9%  sag

Boards to buy
Joist       Board  Boards  Price    Cost
45x170 C16   3600      10  14.00  140.00
Total                             140.00

Marks, from the first wall to each joist's near face
Hall  0 45 405 450 855 900 1305 1350 1755 1800

These are simple beam formulas. Have an engineer check the floor before you build.
