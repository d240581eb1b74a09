# joists

This command helps an owner-builder choose joists, the parallel beams under a floor. You give it your
rooms and a supplier's list of timber, and it tests every stocked size, grade and spacing. It proposes
the cheapest layout at each common floor depth, prints a cutting list, and shows whether strength, sag
or bounce governs.

**It's for comparing options before you meet an engineer, and doesn't replace one.** Each joist is taken
as a simply supported beam under an even load, and its part of any walls, baths and stoves that you
list. The flooring and the fixing of pairs aren't checked. Nor are creep, notches, holes, crushing at
the bearings, sideways buckling, fire and the bounce from a footstep.

## The two files that you give it

Both are CSV files, which any spreadsheet can save. Lengths are in millimeters. The numbers in examples/
are only illustrations.

**The rooms file** has a line for each room, with its size, the weight on it and your limits. This
is [examples/rooms.csv](examples/rooms.csv):

    room,span_mm,width_mm,bearing_mm,dead_kpa,live_kpa,safety_factor,max_gap_mm,sag_ratio,min_hz,max_sag_mm,max_depth_mm
    Living room,4200,5100,50,0.5,1.5,2.4,600,300,8,14,
    Kitchen,3300,3650,50,1.2,1.5,2.4,450,360,11,,250
    Store,2100,2460,50,0.5,5,2.4,600,250,8,,

| Column | What it holds |
|-|-|
| `room` | A name |
| `span_mm`, `width_mm` | The clear distance between the supports, and from wall to wall across the joists |
| `bearing_mm` | How far a joist rests on each support |
| `dead_kpa`, `live_kpa` | The floor's weight apart from the joists, and what it carries |
| `safety_factor` | Bending and shear stresses are multiplied by this. It has to suit the supplier's strengths: raw ones, like the 24 MPa of C24, need far more than 1. So it has no default |
| `max_gap_mm` | The most that the flooring may span, between the joists' centers |
| `sag_ratio` | 300 allows a sag of 1/300 of the span between the bearings' middles, under the dead and live loads together |
| `min_hz` | The lowest natural frequency allowed, under the dead load. 0 sets no limit |
| `max_sag_mm`, `max_depth_mm` | Further limits. These two alone may be blank or left out |

**The stock file** is the supplier's list, with a line for each kind of board.
[examples/stock.csv](examples/stock.csv) begins like this:

    grade,breadth_mm,depth_mm,length_mm,price,bending_mpa,shear_mpa,stiffness_mpa,density_kg_m3
    C16,45,145,4800,17.30,16,3.2,8000,370
    C24,45,145,4800,20.60,24,4,11000,420

| Column | What it holds |
|-|-|
| `grade`, `breadth_mm`, `depth_mm`, `length_mm`, `price` | One kind of board, and the price of one |
| `bending_mpa`, `shear_mpa`, `stiffness_mpa`, `density_kg_m3` | Its two strengths, its stiffness (E) and its density. A line with one of these blank never passes |

Any other column of the stock, such as a note, is ignored. Before you type or copy a file, read
[Mistakes that can go unnoticed](#mistakes-that-can-go-unnoticed).

## Making a plan

Run these in the project's folder. The first builds the program, and the second plans the example floor.

    stet build -o tmp/joists
    tmp/joists plan examples/rooms.csv examples/stock.csv

## Reading the answer

[examples/plan.txt](examples/plan.txt) has the whole answer. It begins with the cheapest layout at each
depth that suits every room. Here the best is 220 mm deep and costs 645.70. "45x220 C24" is a joist's
breadth, depth and grade, and the spacing is from one joist's center to the next.

    Layouts with a common depth, cheapest first
    Depth   Total  Room         Joist       Spacing    Cost  Governs
      220  645.70  Living room  45x220 C24      600  321.00  sag
                   Kitchen      45x220 C24      450  241.00  bounce
                   Store        45x220 C16      600   83.70  strength (bending)

Below the layouts, it names the rooms in which nothing passes at the other depths, and counts the
supplier's lines that were left out for a missing value. The rest is about the cheapest layout.

**The cutting list** says how many joists each room needs, how long to cut them, and from how many
boards of what length. "Boards to buy", further down, adds those up into an order.

    Cutting list for depth 220
    Room         Joist       Count  Cut to  Board  Per board  Boards
    Living room  45x220 C24     10    4300   4800          1      10
    Kitchen      45x220 C24     10    3400   3600          1      10
    Store        45x220 C16      6    2200   4800          2       3

**The percentages** show how much of each limit a joist uses. A figure over 100% fails, and the largest
one governs. The one for bounce is (lowest frequency allowed / the joist's frequency)².

    Share of each limit that's used
    Room         Spacing  Bending  Shear    Sag  Bounce  Governs
    Living room      600    77.2%  24.0%  85.8%   67.0%  sag
    Kitchen          450    48.6%  19.2%  50.4%   83.3%  bounce
    Store            600    79.7%  40.8%  33.8%    6.0%  strength (bending)

**The marks** say where each joist goes. Measure them along a tape from the first wall.

    Marks, from the first wall to each joist's near face
    Living room  0 600 1200 1800 2400 3000 3600 4200 4800 5055
    Kitchen      0 450 900 1350 1800 2250 2700 3150 3377 3605
    Store        0 600 1200 1800 2107 2415

If timbers in the cutting list share a size and grade but not their strengths, each is named with its
bending, shear, stiffness and density, there and in "Boards to buy": `45x220 LVL (44/4.2/13800/510)`.

## Trying other choices

    tmp/joists plan examples/rooms.csv examples/stock.csv --depth 195 --spacings 300-600
    tmp/joists compare examples/rooms.csv examples/stock.csv --room Kitchen

`--depth` plans for that depth, even if another is cheaper. `--spacings` lists the spacings to try. It's
300,400,450,600 by default, and a range means every whole millimeter. `--kerf` is the width of a saw
cut, which is 3 mm by default. If you repeat any option but `--loads`, its last value is used.

`compare` lists every combination of timber and spacing, with its cost, its percentages and why it
fails. Those that pass come first, from the cheapest. `--room` limits it to one room.

The exit code is 1 if no depth suits every room, 2 for bad input and 3 if the output couldn't be
written. A closed pipe, as with `| head`, ends the program quietly with 141.

## Marks that are easy to find on a tape

`plan --round MM` moves each mark to the nearest multiple of MM, which is from 1 (the default) to 50.
One that's halfway goes toward the first wall, and the two joists against the walls stay where they are.

    tmp/joists plan examples/rooms.csv examples/stock.csv --spacings 300-600 --round 10

    Living room  0 506 1012 1518 2024 2530 3036 3542 4048 4554 5055
    Kitchen      0 360 720 1080 1440 1800 2170 2530 2890 3250 3605
    Store        0 480 970 1450 1930 2415

A room keeps its exact marks if it has loads, or if round ones would make a gap too wide, overlap two
joists or take a joist over a limit. **Don't round those by hand:** this living room would sag too far
at gaps of 510. Try a smaller MM, or `--spacings` that are multiples of it, which may cost more.

Nothing else in the plan changes. The percentages are still those at the printed spacing, so a joist
by a wider gap uses more than they show, though never over 100%.

## Walls, baths and stoves

Both commands take `--loads FILE`, a list of the things that stand in one place. This is
[examples/loads.csv](examples/loads.csv):

    room,load,weight_kn,across_from_mm,across_to_mm,along_from_mm,along_to_mm
    Living room,Stove,1.5,0,600,1800,2400
    Living room,Wall,2.5,2950,3050,0,4200

| Column | What it holds |
|-|-|
| `room`, `load` | One of the rooms, which may have up to 100 loads in all the files, and any name |
| `weight_kn` | From 0.001 to 100, spread evenly over a rectangle |
| `across_from_mm`, `across_to_mm` | Its sides, measured from the first wall |
| `along_from_mm`, `along_to_mm` | Its ends, measured from the first support's face |

To plan the example floor with those loads, run:

    tmp/joists plan examples/rooms.csv examples/stock.csv --loads examples/loads.csv

Repeat `--loads` for more files, each with its own header. They all count, and one that you name twice
counts twice.

Each load is shared among the joists beside it by the lever rule. A joist that takes a part and fails
alone gets a twin of the same timber, which counts in the boards, the cost and the marks. A room's
percentages are the worst of any of its joists or pairs, and `plan` lists those under the loads:

    Room         Mark  Twin  Newtons  Bending  Shear    Sag  Bounce  Governs
    Living room     0    45      806    50.9%  14.3%  56.5%   74.9%  bounce
    Living room   600   555      695    49.4%  14.0%  54.8%   69.7%  bounce
    Living room  2400     -      110    78.9%  24.5%  87.6%   72.3%  sag
    Living room  3000  2955     2375    57.5%  17.8%  63.9%   93.1%  bounce
    Living room  3600     -       16    77.5%  24.1%  86.0%   67.8%  sag

**The sharing takes no account of where twins lie.** The loads are shared among the joists as they're
laid out with no twins, so a twin that's nearer a load than its joist may really take more of it.

Ask your engineer how to fix each pair together so that it acts as one, and whether the flooring can
take a load to the joists. [NOTES.md](NOTES.md) has the formulas, and where a twin goes.

## Mistakes that can go unnoticed

**Don't type ditto marks (").** CSV takes all that's between two of them as one cell, so they swallow a
line. A room's name, a load's name or a grade with a line break in it is refused for that reason. The
stock's other columns, such as a note, are ignored and may have line breaks, so ditto marks there can
still hide a line of timber.

**A file that's cut short may be taken as whole.** The last line needn't end with a newline, so a copy
that lost its end can't be told from a file that was typed that way. Without its last three bytes,
examples/loads.csv has a wall that ends at 42 and not 4200, and it gets no twin. Check the end of any
file that you've copied or downloaded, since the plan doesn't list the loads that it read.

## How sure it is

A rule that's *proved* has been shown by the compiler to hold for every input. One that's *only tested*
has held on the cases that were tried.

The main rules of a plan are proved. Given the numbers that the program read, each joist in a plan
meets four textbook formulas, no gap is wider than you allowed, the boards are enough, and timber with a
missing value isn't used. No cheaper plan is missed either, among those at your spacings in which each
room buys one kind of board. The proof that the joists pass rests on a recheck that's made on every
run, which stops the program if it fails.

Reading your files and printing the answer are only tested, for every rule here. So is much of what
concerns walls, baths and stoves, including that each joist is given the right part of their weight.
Nothing here can show that your numbers are right, or that simple beam formulas suit your floor. Ask
your engineer.

The lists below say this exactly. In them, the "plain version" is the program's slow, exact way of
checking a joist, in whole numbers.

### Proved

The proofs start from the rooms, the loads and the lines as they were read, and end at the figures
that are handed to the printing.

- The plain version passes a joist or a pair only if a textbook's four formulas do (src/textbook.stet),
  and never with a value missing. It's hardly stricter than they are: it passes any that would meet
  them with 0.001 N/m more weight on each joist, and with 3.1415 for π.
- A plan frames every room at one depth, at spacings that you listed. Each joist or pair meets the four
  checks, at the spacing and at any closer gap, and the limit on depth.
- A plan's timber has the grade, size, strengths and price of one line, and that line had no blank.
- No gap is wider than allowed, even the last, and even with `--round`. The joists reach both walls,
  and no joist or twin overlaps another or a wall.
- With `--round`, every joist keeps a mark, which moves by at most half of MM. A room without loads is
  rounded whenever that's safe, and still meets the four checks at every gap. Any other room keeps its
  exact marks.
- Sharing a load loses no weight, and adds at most a newton for each joist. What a part adds to a
  joist's checks is the textbook's figure, rounded up.
- A joist has a twin exactly when it takes a part and fails alone. The twin lies against its near
  face if there's room, and otherwise against its far face.
- The boards for a room are enough for its joists and twins, saw cuts included, and one fewer
  wouldn't be.
- At each depth that's tried, no cheaper plan is missed, among those that use your spacings and in
  which each room buys its own boards, all from one line. A room is only named as having nothing that
  passes if that's so at your spacings. A spacing never passes if it's under twice the joist's breadth,
  or leaves no room for a twin.
- If any line has no blank, and is of the `--depth` if you gave one, `plan` goes on to print its
  report. If that can't be written, it fails.
- A room's cost is its boards times their price, and a total is the sum of its rooms. The boards to
  buy are those of the rooms, and cost that total. Plans are in order of cost, and then of depth.
- In a room without loads, the percentages are the plain version's, rounded up to a tenth, and the
  largest governs. For `compare`, the proof assumes that a line's rows are in order of spacing.
- In `plan`, each of a loaded room's percentages is the worst of its joists' and pairs'.
- No number overflows in the formulas, the layout, the sharing, the twins, the costs, the percentages
  or the search's SIMD loop.
- The quick way of reading CSV allows the same ranges as the ordinary way, and leaves it any price over
  40,000,000. No size or strength is too large to be stored exactly.

With loads, the checks, the twins and the costs are proved for whatever parts the joists are given. Of
the marks, only their number, their gaps and the two ends are proved. A loaded joist's percentage is
only proved to be over 100% exactly when the check fails.

### Checked on every run

The search is proved to miss nothing, but not to pick only what passes. So the plain version rechecks
each pick's limits, depth and cost, and the program stops if one is wrong. What's proved of a plan rests
on that. An index or a count that's out of range would also stop it.

### Only tested

- Turning the files' text into rooms, lines and loads is only tested. That covers the digits, which
  column is which, that each load gets to its room, and that every line is read once when the cores
  share a file. The quick reader is compared with the csv library. Files drawn at random test that
  ditto marks can't swallow a line, except in the stock's ignored columns.
- So are reading the options, that every `--loads` file counts, and which exit code each failure gets.
- The printing is compared with plain versions. They test that the cutting list is the cheapest plan's,
  that the marks and other figures are printed as they were worked out, and the count of lines that
  were left out.
- Other tests check that the cutting list never gives one name to timbers of different strengths, and
  that `--round` changes none of the report's text but the marks.
- A search that tries every combination exactly tests that the recheck never fails, that every room
  with nothing that passes is named, and which of two equally cheap choices wins.
- A version that works out every row by itself tests which rows `compare` lists, their order, and the
  cost and verdict that each is given.
- A hand calculation and two more versions in SI units test that the textbook's formulas are the right
  ones.
- With loads, a model in exact fractions (test/loads.py) tests that each joist is checked with its own
  part of every load, by the lever rule, and that "Marks" puts the joists and twins where they were
  checked. It also tests the size of a loaded joist's percentage, which joists `plan` lists under the
  loads, and `compare`'s rows for a loaded room.
- A model of the real beam (src/real_beam.tests) tests that a joist or pair that passes for bounce is at
  or above `min_hz` with its parts where they stand.
- Tests of hostile files check that a list which was made to crowd the shortlist's hash table is
  still read in good time, and that blank lines don't swell the memory.

## Speed

These runs were timed on four cores, with `--spacings 300-600`.

| Run | Time | Memory |
|-|-|-|
| `plan`, for 2,000 rooms and 200,000 lines of 8,160 kinds of board | 11 ms | 6 MB |
| `plan`, if every one of those lines has its own strengths | 0.2 s | 33 MB |
| `compare`, for 12 rooms and 2,000 lines, to a file | 0.25 s | 4 MB |
| `plan`, for 12 rooms of three loads each, and 2,000 lines with their own strengths | 30 ms | under 15 MB |
| That `plan`, if each spacing only fails at its last joist | 2.2 s | under 15 MB |
| `compare`, for those 12 rooms with their loads, with the output discarded | 11 s | under 15 MB |

The first `compare` prints 716 MB, and the system takes 0.2 s just to write so much. CSV is read fastest
from an ordinary file with no quotes, and no blanks around its values.

Unlikely loads can be much slower. With a load by the far wall that's too heavy for most timber, `plan`
took 14 s for 12 rooms of 100 loads each and 2,000 lines, and 25 s for 12 rooms of one load each and
200,000 lines, all with their own strengths.

## For the next programmer

The claim on `run_plan` in src/main.stet is the place to start reading. [NOTES.md](NOTES.md) has the
rules that must always hold.

`plan` keeps the cheapest line for each kind of board (src/shortlist.stet). A SIMD loop then solves
the four checks for the widest spacing, for every section in every room (src/screen.stet), and costs
the boards (src/bidding.stet). Another works out the percentages (src/gauge.stet). They use floats,
and wherever those leave any doubt, the plain version decides (src/beam.stet). A room with loads uses
only the plain version: each spacing is tried (src/loaded_search.stet) by sharing the loads
(src/sharing.stet) and adding twins (src/doubling.stet).

`compare` takes its verdicts from the plain version too. It has one way to list a room without loads
(src/unloaded_runs.stet) and one for a room with them (src/loaded_runs.stet), and src/compare.stet
chooses between them.

`stet prove --thorough` proves the claims, and `stet test --thorough --scripts` runs the tests. Those in
src/end_to_end/ run the whole command on a simulated machine, and the scripts in test/ run the built
program.
