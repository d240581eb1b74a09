# joists

Tests every stocked timber size, grade and spacing against a planned floor, and shows whether
strength, sag or bounce governs. It proposes the cheapest layout at each common floor depth, and
prints a cutting list.

It's for comparing options before you meet an engineer, and doesn't replace one. Each joist is taken
as a simply supported beam under an even load, and its part of any walls, baths and stoves that you
list. The flooring and the fixing of pairs aren't checked. Nor are creep, notches, holes, crushing at
the bearings, sideways buckling and fire.

## Running it

    stet build -o tmp/joists
    tmp/joists plan examples/rooms.csv examples/stock.csv
    tmp/joists plan examples/rooms.csv examples/stock.csv --depth 195 --spacings 300-600
    tmp/joists compare examples/rooms.csv examples/stock.csv --room Kitchen

`plan` prints the layouts, and then the cuts, the boards to buy and where each joist goes for the
cheapest, or for `--depth`. [examples/plan.txt](examples/plan.txt) has all of it. Here's a part:

    Room         Spacing  Bending  Shear    Sag  Bounce  Governs
    Living room      600    77.2%  24.0%  85.8%   67.0%  sag
    Kitchen          450    48.6%  19.2%  50.4%   83.3%  bounce
    Store            600    79.7%  40.8%  33.8%    6.0%  strength (bending)

`compare` lists every combination in that way, with its cost and why it fails. A figure over 100%
fails. The one for bounce is (lowest frequency allowed / the joist's frequency)².

If timbers in the cutting list share a size and grade but not their strengths, each is named with its
bending, shear, stiffness and density, there and in "Boards to buy": `45x220 LVL (44/4.2/13800/510)`.

`--spacings` is 300,400,450,600 by default, and a range means every whole millimeter. `--kerf` is the
width of a saw cut, 3 mm by default. The exit code is 1 if no depth suits every room, 2 for bad input
and 3 if the output couldn't be written. A closed pipe, as with `| head`, ends it quietly with 141.

## Marks that are easy to find on a tape

`plan --round MM` moves each mark to the nearest multiple of MM, which is from 1 (the default) to 50.
One that's halfway goes toward the first wall, and the two joists against the walls stay where they are.

    tmp/joists plan examples/rooms.csv examples/stock.csv --spacings 300-600 --round 10

    Living room  0 506 1012 1518 2024 2530 3036 3542 4048 4554 5055
    Kitchen      0 360 720 1080 1440 1800 2170 2530 2890 3250 3605
    Store        0 480 970 1450 1930 2415

A room keeps its exact marks if it has loads, or if round ones would make a gap too wide, overlap two
joists or take a joist over a limit. **Don't round those by hand:** this living room would sag too far
at gaps of 510. Try a smaller MM, or `--spacings` that are multiples of it, which may cost more.

Nothing else in the plan changes. The percentages are still those at the printed spacing, so a joist
by a wider gap uses more than they show, though never over 100%.

## Walls, baths and stoves

Both commands take `--loads FILE`, a list of the things that stand in one place:

    room,load,weight_kn,across_from_mm,across_to_mm,along_from_mm,along_to_mm
    Living room,Stove,1.5,0,600,1800,2400
    Living room,Wall,2.5,2950,3050,0,4200

    tmp/joists plan examples/rooms.csv examples/stock.csv --loads examples/loads.csv

Repeat `--loads` for more files, each with its own header. They all count, and one that you name twice
counts twice. If any other option is repeated, its last value is used.

Each load is shared among the joists beside it by the lever rule. A joist that takes a part and fails
alone gets a twin of the same timber, which counts in the boards, the cost and the marks. A room's
percentages are the worst of any of its joists or pairs, and `plan` lists those under the loads:

    Room         Mark  Twin  Newtons  Bending  Shear    Sag  Bounce  Governs
    Living room     0    45      806    50.9%  14.3%  56.5%   74.9%  bounce
    Living room   600   555      695    49.4%  14.0%  54.8%   69.7%  bounce
    Living room  2400     -      110    78.9%  24.5%  87.6%   72.3%  sag
    Living room  3000  2955     2375    57.5%  17.8%  63.9%   93.1%  bounce
    Living room  3600     -       16    77.5%  24.1%  86.0%   67.8%  sag

**The sharing takes no account of where twins lie.** The loads are shared among the joists as they're
laid out with no twins, so a twin that's nearer a load than its joist may really take more of it.

Ask your engineer how to fix each pair together so that it acts as one, and whether the flooring can
take a load to the joists. [NOTES.md](NOTES.md) has the formulas, and where a twin goes.

## The CSV files

| Rooms | |
|-|-|
| `room` | A name |
| `span_mm`, `width_mm` | The clear distance between the supports, and from wall to wall across the joists |
| `bearing_mm` | How far a joist rests on each support |
| `dead_kpa`, `live_kpa` | The floor's weight apart from the joists, and what it carries |
| `safety_factor` | Bending and shear stresses are multiplied by this. It has to suit the supplier's strengths: raw ones, like the 24 MPa of C24, need far more than 1 |
| `max_gap_mm` | The most that the flooring may span, between the joists' centers |
| `sag_ratio` | 300 allows a sag of 1/300 of the span between the bearings' middles, under the dead and live loads together |
| `min_hz` | The lowest natural frequency allowed, under the dead load. 0 sets no limit |
| `max_sag_mm`, `max_depth_mm` | Further limits, which may be blank or left out |

| Stock | |
|-|-|
| `grade`, `breadth_mm`, `depth_mm`, `length_mm`, `price` | One kind of board, and the price of one |
| `bending_mpa`, `shear_mpa`, `stiffness_mpa`, `density_kg_m3` | Its strengths, E and density. A line with one of these blank never passes |

| Loads | |
|-|-|
| `room`, `load` | One of the rooms, which may have up to 100 loads in all the files, and any name |
| `weight_kn` | From 0.001 to 100, spread evenly over a rectangle |
| `across_from_mm`, `across_to_mm` | Its sides, measured from the first wall |
| `along_from_mm`, `along_to_mm` | Its ends, measured from the first support's face |

The numbers in examples/ are only illustrations.

**Don't type ditto marks (").** CSV takes all that's between two of them as one cell, so they swallow a
line. A room's name, a load's name or a grade with a line break in it is refused for that reason. The
stock's other columns, such as a note, are ignored and may have line breaks, so ditto marks there can
still hide a line of timber.

**A file that's cut short may be taken as whole.** The last line needn't end with a newline, so a copy
that lost its end can't be told from a file that was typed that way. Without its last three bytes,
examples/loads.csv has a wall that ends at 42 and not 4200, and it gets no twin. Check the end of any
file that you've copied or downloaded.

## Speed

On four cores, with `--spacings 300-600`:

| Run | Time | Memory |
|-|-|-|
| `plan`, for 2,000 rooms and 200,000 lines of 8,160 kinds of board | 11 ms | 6 MB |
| `plan`, if every one of those lines has its own strengths | 0.2 s | 33 MB |
| `compare`, for 12 rooms and 2,000 lines, to a file | 0.25 s | 4 MB |
| `plan`, for 12 rooms of three loads each, and 2,000 lines with their own strengths | 30 ms | under 15 MB |
| That `plan`, if each spacing only fails at its last joist | 2.2 s | under 15 MB |
| `compare`, for those 12 rooms with their loads, with the output discarded | 11 s | under 15 MB |

The first `compare` prints 716 MB, and the system takes 0.2 s just to write so much. CSV is read fastest
from an ordinary file with no quotes, and no blanks around its values.

## How sure it is

`plan` keeps the cheapest line for each kind of board (src/shortlist.stet). A SIMD loop then solves
the four checks for the widest spacing, for every section in every room (src/screen.stet), and costs
the boards (src/bidding.stet). Another works out the percentages (src/gauge.stet). They use floats,
and wherever those leave any doubt, a plain version in exact whole numbers decides (src/beam.stet).
That also gives `compare` its verdicts. A room with loads uses only the plain version: each spacing is
tried (src/loaded_search.stet) by sharing the loads (src/sharing.stet) and adding twins (src/doubling.stet).

The proofs start from the rooms, the loads and the lines as they were read, and end at the figures
that are handed to the printing. So reading and printing are only tested, for every rule below. The
claim on `run_plan` in src/main.stet is the place to start reading.

**Proved**
- The plain version passes a joist or a pair only if a textbook's four formulas do (src/textbook.stet),
  and never with a value missing. It's hardly stricter than they are: it passes any that would meet
  them with 0.001 N/m more weight on each joist, and with 3.1415 for π.
- A plan frames every room at one depth, at spacings that you listed. Each joist or pair meets the four
  checks, at the spacing and at any closer gap, and the limit on depth.
- A plan's timber has the grade, size, strengths and price of one line, and that line had no blank.
- No gap is wider than allowed, even the last, and even with `--round`. The joists reach both walls,
  and no joist or twin overlaps another or a wall.
- With `--round`, every joist keeps a mark, which moves by at most half of MM. A room without loads is
  rounded whenever that's safe, and still meets the four checks at every gap. Any other room keeps its
  exact marks.
- Sharing a load loses no weight, and adds at most a newton for each joist. What a part adds to a
  joist's checks is the textbook's figure, rounded up.
- A joist has a twin exactly when it takes a part and fails alone. The twin lies against its near
  face if there's room, and otherwise against its far face.
- The boards for a room are enough for its joists and twins, saw cuts included, and one fewer
  wouldn't be.
- At each depth that's tried, no cheaper plan is missed, among those that use your spacings and in
  which each room buys its own boards, all from one line. A room is only named as having nothing that
  passes if that's so at your spacings. A spacing never passes if it's under twice the joist's breadth,
  or leaves no room for a twin.
- If any line has no blank, and is of the `--depth` if you gave one, `plan` goes on to print its
  report. If that can't be written, it fails.
- A room's cost is its boards times their price, and a total is the sum of its rooms. The boards to
  buy are those of the rooms, and cost that total. Plans are in order of cost, and then of depth.
- In a room without loads, the percentages are the plain version's, rounded up to a tenth, and the
  largest governs. For `compare`, the proof assumes that a line's rows are in order of spacing.
- In `plan`, each of a loaded room's percentages is the worst of its joists' and pairs'.
- No number overflows in the formulas, the layout, the sharing, the twins, the costs, the percentages
  or the search's SIMD loop.
- The quick way of reading CSV allows the same ranges as the ordinary way, and leaves it any price over
  40,000,000. No size or strength is too large to be stored exactly.

**With loads, the proofs leave out four things,** which are tested against a model in exact fractions
(test/loads.py):
- That each joist is checked with its own part of every load, by the lever rule. The checks, the twins
  and the costs above are proved for whatever parts the joists are given.
- That "Marks" puts the joists and twins where they were checked. Only their number, their gaps and
  the two ends are proved.
- The size of a loaded joist's percentage. It's only proved to be over 100% exactly when the check fails.
- Which joists `plan` lists under the loads, and `compare`'s rows for a loaded room.

**Checked on every run.** The search is proved to miss nothing, but not to pick only what passes. So
the plain version rechecks each pick's limits, depth and cost, and the program stops if one is wrong.
What's proved of a plan rests on that. An index or a count that's out of range would also stop it.

**Only tested**
- Turning the files' text into rooms, lines and loads: the digits, which column is which, that each
  load gets to its room, and that every line is read once when the cores share a file. The quick
  reader is compared with the csv library. That ditto marks can't swallow a line, except in the
  stock's ignored columns, is tested on drawn files.
- Reading the options, that every `--loads` file counts, and which exit code each failure gets.
- The printing, against plain versions: that the cutting list is the cheapest plan's, that the marks
  and other figures are printed as they were worked out, and the count of lines that were left out.
- That the cutting list never gives one name to timbers of different strengths.
- That `--round` changes none of the report's text but the marks.
- That the recheck never fails, that every room with nothing that passes is named, and which of two
  equally cheap choices wins, against a search that tries every combination exactly.
- Which rows `compare` lists, their order, and the cost and verdict that each is given, against a
  version that works out every row by itself.
- That a list which was made to crowd the shortlist's hash table is still read in good time, and that
  blank lines don't swell the memory.
- That the textbook's formulas are the right ones, against a hand calculation and two more versions
  in SI units.
- That a joist or pair that passes for bounce is at or above `min_hz` with its parts where they stand,
  against a model of the real beam (src/real_beam.tests).
