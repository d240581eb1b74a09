# joists

Tests every stocked timber size, grade and spacing against a planned floor, and shows whether
strength, sag or bounce governs. It proposes the cheapest layout at each common floor depth, and
prints a cutting list.

It's for comparing options before you meet an engineer, and doesn't replace one. Each joist is taken
as a simply supported beam under an even load. Point loads, creep, notches, holes, crushing at the
bearings, sideways buckling and fire aren't checked.

## Running it

    stet build -o tmp/joists
    tmp/joists plan examples/rooms.csv examples/stock.csv
    tmp/joists plan examples/rooms.csv examples/stock.csv --depth 195 --spacings 300-600
    tmp/joists compare examples/rooms.csv examples/stock.csv --room Kitchen

`plan` prints the layouts, and then the cuts, the boards to buy and where each joist goes for the
cheapest, or for `--depth`. [examples/plan.txt](examples/plan.txt) has all of it. Here's a part:

    Room         Spacing  Bending  Shear    Sag  Bounce  Governs
    Living room      600    77.2%  24.0%  85.8%   67.0%  sag
    Kitchen          450    48.6%  19.2%  50.4%   83.3%  bounce
    Store            600    79.7%  40.8%  33.8%    6.0%  strength (bending)

`compare` lists every combination in that way, with its cost and why it fails. A figure over 100%
fails. The one for bounce is (lowest frequency allowed / the joist's frequency)².

`--spacings` is 300,400,450,600 by default, and a range means every whole millimeter. `--kerf` is the
width of a saw cut, 3 mm by default. The exit code is 1 if no depth suits every room, 2 for bad input
and 3 if the output couldn't be written.

## The two CSV files

| Rooms | |
|-|-|
| `room` | A name |
| `span_mm`, `width_mm` | The clear distance between the supports, and from wall to wall across the joists |
| `bearing_mm` | How far a joist rests on each support |
| `dead_kpa`, `live_kpa` | The floor's weight apart from the joists, and what it carries |
| `safety_factor` | Bending and shear stresses are multiplied by this. It has to suit the supplier's strengths: raw ones, like the 24 MPa of C24, need far more than 1 |
| `max_gap_mm` | The most that the flooring may span, between the joists' centers |
| `sag_ratio` | 300 allows a sag of span/300, under the dead and live loads together |
| `min_hz` | The lowest natural frequency allowed, under the dead load. 0 sets no limit |
| `max_sag_mm`, `max_depth_mm` | Further limits, which may be blank or left out |

| Stock | |
|-|-|
| `grade`, `breadth_mm`, `depth_mm`, `length_mm`, `price` | One kind of board, and the price of one |
| `bending_mpa`, `shear_mpa`, `stiffness_mpa`, `density_kg_m3` | Its strengths, E and density. A line with one of these blank never passes |

The numbers in examples/ are only illustrations.

## Speed

On four cores, with `--spacings 300-600`:

| Run | Time | Memory |
|-|-|-|
| `plan`, for 2,000 rooms and 200,000 lines of 8,160 kinds of board | 11 ms | 6 MB |
| `plan`, if every one of those lines has its own strengths | 0.2 s | 33 MB |
| `compare`, for 12 rooms and 2,000 lines, to a file | 0.25 s | 4 MB |

That `compare` prints 716 MB, and the system takes 0.2 s just to write so much. CSV is read fastest
from an ordinary file with no quotes, and no blanks around its values.

## How sure it is

`plan` keeps the cheapest line for each kind of board (src/shortlist.stet). A SIMD loop then solves
the four checks for the widest spacing, for every section in every room (src/screen.stet). Another
works out the percentages (src/gauge.stet). Both use floats, and wherever those leave any doubt, a
plain version in exact whole numbers decides (src/beam.stet). That also gives `compare` its verdicts.

**Proved**
- The plain version passes a joist exactly when the four beam formulas do, and never with a value
  missing. The joist's weight and the constant for bounce are rounded toward safety.
- A proposed joist meets those four checks at each gap as it's laid out, and the limit on depth.
- No gap is wider than allowed, even the last. The joists reach both walls, and don't overlap.
- The boards for a room are enough for its joists, saw cuts included.

**Checked on every run.** Each joist that the search picks is rechecked by the plain version, and
against its plan's depth. It's proved that no plan skips this or leaves out a room. A failed
recheck would stop the program.

**Only tested**
- That the search finds the cheapest layout, and that its timber is a line of the list, against a
  search that tries every combination exactly.
- That the formulas and their units are right, against a hand calculation and versions in SI units.
- Reading the files, and all that's printed, including the percentages, the governing check and costs.
  The quick reader is compared with the csv library, and the printing with plain versions.
- That the arithmetic can't overflow. If it did, the program would stop.
