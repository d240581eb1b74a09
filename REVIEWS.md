# Reviews

## 2027-01-09, at d3d5a1c

### Bug: a second `--loads` drops the first file's loads without a word

Split examples/loads.csv into two files, each with its header. wall.csv has
`Living room,Wall,2.5,2950,3050,0,4200`, and stove.csv has `Living room,Stove,1.5,0,600,1800,2400`.

    joists plan examples/rooms.csv examples/stock.csv --loads wall.csv --loads stove.csv

- **The right answer** is a refusal with exit 2, or the plan for both loads, which costs 742.00 and has
  a twin at 2955, under the wall. It's usual for a repeated option's last value to win, but rules 1 and
  7 of NOTES.md promise that every joist passes with my loads and that no weight is lost. Neither the
  help nor README.md says that only one file counts.
- **The program** exits with 0 and no warning, and prints the plan for the stove alone, at 709.90. The
  joist at 3000 is single. With its 2,375 N of the wall it's at 112% in bending, sags 17.5 mm where 14
  is allowed, and has a frequency of 6.0 Hz where 8 is required.

### For the owner to decide

These look deliberate or are named as gaps, but could hurt a user. The first two use the example floor
with `--spacings 300-600`.

1. **A room that can't be rounded isn't pointed out** (the open question in NOTES.md). At `--round` 5,
   10, 25 and 50, the living room keeps 506, 1012, 1518 and so on. Someone who rounds those by hand, to
   gaps of 510, is over the limit on sag. Only README.md warns of that, and the printed plan doesn't.
2. **A rounded plan shows more to spare than it has**, as the ticket asked. At `--round 25`, the kitchen
   is shown at a spacing of 361 and 92.5% for bounce. Its marks have gaps of 375, where `compare` gives
   95.8%. An engineer who checks the printed spacing isn't checking the widest gap.
3. **A file that's cut short in its last number is taken as whole**, since the last newline is optional.
   Without its last three bytes, examples/loads.csv has a wall that ends at 42 and not 4200, and the
   plan leaves out that wall's twin. The plan doesn't list the loads that it read.
4. **Loads can be slower than README.md's table shows**, though only on unlikely input. Twelve rooms at
   300-600, with a load by the far wall that's too heavy for most timber, took about 30 s with 100 loads
   each and 2,000 lines, and 80 s with one load each and 200,000 lines with their own strengths.

### What I tried, and found right

- 6,000 random floors through `plan` and `compare`, against a model in exact fractions, comparing every
  cell that's printed. They had loads, twins, `--round`, `--depth`, `--kerf`, ties, free timber, missing
  values and the ends of the ranges, in files with shuffled columns, quotes, CRLF and a BOM.
- The quick CSV readers against the library, on 8,000 damaged files and on 300 of up to 30,000 lines.
  Those had stock lines inside quoted notes, 200 KB cells, and damage where the cores' pieces meet.
- Odd numbers, names and values of `--round`, repeated and missing columns, the same content twice, 100
  and 101 loads, pipes, a link, a list replaced while in use, a full disk, and one, two and four cores.

### What's called proved

In a scratch copy, `stet prove` still passed with each of these slips. The program has none of them,
but README.md should say that these jobs are only tested.

- Each joist is given its neighbor's parts of the loads (`Trial.burden`).
- A loaded room's marks are mirrored, so that its twins aren't under the loads (`Framing.marks`).
- A pair that passes is shown at 0% in bending (`beam.ratio`).
- The report gives the dearest plan's cutting list, and moves the marks as it prints them.

## 2027-01-09, a second review, at f75bd38

I found no new bug. The one above, with a second `--loads`, is still there.

### For the owner to decide

Each of these follows the ticket or the rules of CSV, but could hurt a user.

1. **Under a bath, a joist can pass for bounce and be below `min_hz`.** The ticket's even load "that
   bends as much" understates bounce for a load that covers about half of the span, near its middle.
   Take the room `Bathroom,3600,4300,50,0.5,1.5,2.4,600,300,8,,`, the load
   `Bathroom,Bath,4,3300,4200,1000,2800` and examples/stock.csv. `plan` shows the pair at 3600 at 99.4%.
   With the same 2,380 N where it stands, that pair's frequency is 7.78 Hz against 8, which is 105.8%.
   Of 4,000 random rooms with baths, walls and stoves, 154 had such a joist, and that was the worst.
   If the lever rule also counts the twins where they lie, it's 206 rooms, and 7.50 Hz at worst. No joist
   was over in bending, shear or sag either way. README.md doesn't say that the figure can be too low.
2. **Ditto marks in a hand-typed file lose a load.** CSV takes all that's between two of them as one
   name, line break included, so these three walls are read as two:

       Living room,Wall,2.5,2950,3050,0,4200
       Living room,",2.5,1150,1250,0,4200
       Living room,",2.5,4150,4250,0,4200

   On the example floor, `plan` exits with 0 at 709.90, where spelling the names out gives 742.00. The
   joist at 1200 is left single, at 112% in bending. As with the file that's cut short above, the plan
   doesn't list the loads that it read.
3. **The cutting list can give two different timbers the same name**, as when two suppliers' lists are
   merged. Plan the example rooms with `LVL,45,220,4800,30.00,30,4,8000,480` and
   `LVL,45,220,4800,36.00,44,4.2,13800,510`. Every room is listed as "45x220 LVL" from boards of 4800,
   and so are both lines of "Boards to buy". Only the prices and costs tell them apart, and the cheaper
   board is at 115.7% for bounce in the kitchen.

### What I tried, and found right

- 1,500 large runs against a new model in exact numbers, comparing the whole output byte for byte, with
  `STET_CORES` from 1 to 8. Plans had up to 3,100 rooms, so that their tables are written in parts, and
  listings ran across many tables and blocks. They mixed rooms with loads and without, battens at over
  100,000%, and names with wide letters, accents, escapes and line breaks.
- The proposed joists as real beams, with the loads where they stand and not by the ticket's formulas.
  That found the first item above.
- Options before the command, empty and misspelled options, `-` for a file, the program piped into
  itself, and a listing that's stopped and continued. The 16 given cases pass.
- What spreadsheets and people write: decimal commas, thousands marks, `N/A`, semicolons, UTF-16, inch
  marks, empty columns, lines that start with `#`, and two files joined with both headers. Each is read
  as CSV has it, or refused with exit 2.
- Speed where README.md has no figure, at 300-600. `plan` took 3.6 s for 2,000 rooms of three loads each
  and 200,000 lines. `compare` took 16 s for one loaded room and 20,000 lines, and 1.7 s for 12 rooms
  without loads and 2,000 lines of which a quarter are battens.
