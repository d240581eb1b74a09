# Reviews

## 2027-01-09, at d3d5a1c

### Bug: a second `--loads` drops the first file's loads without a word

Split examples/loads.csv into two files, each with its header. wall.csv has
`Living room,Wall,2.5,2950,3050,0,4200`, and stove.csv has `Living room,Stove,1.5,0,600,1800,2400`.

    joists plan examples/rooms.csv examples/stock.csv --loads wall.csv --loads stove.csv

- **The right answer** is a refusal with exit 2, or the plan for both loads, which costs 742.00 and has
  a twin at 2955, under the wall. It's usual for a repeated option's last value to win, but rules 1 and
  7 of NOTES.md promise that every joist passes with my loads and that no weight is lost. Neither the
  help nor README.md says that only one file counts.
- **The program** exits with 0 and no warning, and prints the plan for the stove alone, at 709.90. The
  joist at 3000 is single. With its 2,375 N of the wall it's at 112% in bending, sags 17.5 mm where 14
  is allowed, and has a frequency of 6.0 Hz where 8 is required.

### For the owner to decide

These look deliberate or are named as gaps, but could hurt a user. The first two use the example floor
with `--spacings 300-600`.

1. **A room that can't be rounded isn't pointed out** (the open question in NOTES.md). At `--round` 5,
   10, 25 and 50, the living room keeps 506, 1012, 1518 and so on. Someone who rounds those by hand, to
   gaps of 510, is over the limit on sag. Only README.md warns of that, and the printed plan doesn't.
2. **A rounded plan shows more to spare than it has**, as the ticket asked. At `--round 25`, the kitchen
   is shown at a spacing of 361 and 92.5% for bounce. Its marks have gaps of 375, where `compare` gives
   95.8%. An engineer who checks the printed spacing isn't checking the widest gap.
3. **A file that's cut short in its last number is taken as whole**, since the last newline is optional.
   Without its last three bytes, examples/loads.csv has a wall that ends at 42 and not 4200, and the
   plan leaves out that wall's twin. The plan doesn't list the loads that it read.
4. **Loads can be slower than README.md's table shows**, though only on unlikely input. Twelve rooms at
   300-600, with a load by the far wall that's too heavy for most timber, took about 30 s with 100 loads
   each and 2,000 lines, and 80 s with one load each and 200,000 lines with their own strengths.

### What I tried, and found right

- 6,000 random floors through `plan` and `compare`, against a model in exact fractions, comparing every
  cell that's printed. They had loads, twins, `--round`, `--depth`, `--kerf`, ties, free timber, missing
  values and the ends of the ranges, in files with shuffled columns, quotes, CRLF and a BOM.
- The quick CSV readers against the library, on 8,000 damaged files and on 300 of up to 30,000 lines.
  Those had stock lines inside quoted notes, 200 KB cells, and damage where the cores' pieces meet.
- Odd numbers, names and values of `--round`, repeated and missing columns, the same content twice, 100
  and 101 loads, pipes, a link, a list replaced while in use, a full disk, and one, two and four cores.

### What's called proved

In a scratch copy, `stet prove` still passed with each of these slips. The program has none of them,
but README.md should say that these jobs are only tested.

- Each joist is given its neighbor's parts of the loads (`Trial.burden`).
- A loaded room's marks are mirrored, so that its twins aren't under the loads (`Framing.marks`).
- A pair that passes is shown at 0% in bending (`beam.ratio`).
- The report gives the dearest plan's cutting list, and moves the marks as it prints them.
