// A table of `compare` for a room without loads, with its shares from the gauge. It's measured
// first, so that any part of it can be written without the rest.
import ./beam { Check }
import ./cells { End, Label, gap }
import ./gauge { Demands, Gauge, Governor, Shares }
import ./runs { Combinations, Place, Run, rows_per_table, verdict }
import ./sheet { Sheet }
import ./units { Spacing }

// Where the columns are, counted from the end of the joist's. Those that are aligned right are
// placed by their ends.
data Places {
  joist_width: Size = 0,
  board: Size = 0,
  spacing: End = 8,
  cost: Size = 0,
  shares: [End; 4] = [8; 4],
  governs: Size = 0,
  verdict: Size = 0,
}

// A room's combinations, with its side of the gauge's formulas.
type Source { all: Combinations, demands: Demands }
  claim @demands.room == @all.room

pub type Page {
  source: Source,
  runs: List<Run>,
  places: Places,
  pub readonly size: Size,  // In bytes, with the header.
}

// Space to work on one run in, which is kept from one page to the next.
pub type Scratch {
  shares: List<Shares> = List.filled(rows_per_table, [0; 4]),
  governors: List<Governor> = List.filled(rows_per_table, 0),
  pattern: List<u8> = [],  // What the run's rows have in common.
}

pub fn Scratch.new() -> Scratch { Scratch {} }

fn Scratch.work_out(edit self, source: Source, run: Run) {
  claim every at in 0..run.size() {
    spacing = source.all.spacings[run.first + at]
    if spacing <= source.all.spacings[run.end - 1] {
      gauge.are_exact(@shares[at], source.all.room, source.all.timbers[run.line], spacing)
        and @governors[at] == gauge.governor(@shares[at])
    }
  }

  (room, timber) = (source.all.room, source.all.timbers[run.line])
  spacings = source.all.spacings[run.first..run.end]
  Gauge.of(source.demands, timber).read(room, timber, spacings, edit @shares[..run.size()])
  gauge.find_governors(@shares[..run.size()], edit @governors[..run.size()])
}

// Returns none if a share is 100,000% or more, which is beyond the gauge.
pub fn Page.of(all: Combinations, table: [Run], edit scratch: Scratch) -> Page? {
  from all

  source = Source { all, demands: Demands.of(all.room) }
  places = try measure(table, source, edit scratch)
  rows_size = table.sum(run => run.size() * row_size(places, run, all.labels[run.line]))
  Page { source, runs: copy table, places, size: header_size(places) + rows_size }
}

fn header_size(places: Places) -> Size { places.joist_width + places.verdict + "Result\n".size }

fn row_size(places: Places, run: Run, label: Label) -> Int {
  label.extra_bytes() + places.joist_width + places.verdict + verdict(run).size + 1
}

// Mostly it's enough to look at the ends of each run. Returns none if a share is beyond the gauge.
fn measure(table: [Run], source: Source, edit scratch: Scratch) -> Places? {
  all = source.all
  var joist_width = "Joist".size, longest = 0, dearest = 0, governs_width = "Governs".size
  var greatest: Shares = [gauge.unknown; 4]
  for run in table {
    timber = all.timbers[run.line]
    joist_width = max(joist_width, all.labels[run.line].width)
    longest = max(longest, timber.length_mm)
    dearest = max(dearest, run.cost?.units else 0)

    gauged = Gauge.of(source.demands, timber)
    (closest, widest) = (all.spacings[run.first], all.spacings[run.end - 1])
    if not gauged.reaches(widest) { return none }
    greatest = gauge.greatest(greatest, gauged.at(all.room, timber, widest))

    for check in Check.all {
      if check.concern.size > governs_width and gauged.may_govern(check, closest, widest) {
        scratch.work_out(source, run)
        if scratch.governors[..run.size()].has(u8(Int(check))) {
          governs_width = check.concern.size
        }
      }
    }
  }

  board = gap + max("Board".size, cells.number_width(longest))
  spacing = board + gap + "Spacing".size
  cost = spacing + gap + max("Cost".size, cells.money_width(dearest))
  shares = cells.share_ends(cost, greatest)
  governs = shares[3] + gap
  verdict = governs + governs_width + gap
  Places { joist_width, board, spacing, cost, shares, governs, verdict }
}

fn add_header(places: Places, edit out: Sheet) {
  edit row = out.add_blanks(header_size(places))
  cells.put_text(edit row, 0, "Joist")
  edit rest = row[places.joist_width..]
  cells.put_title(edit rest, places.board, "Board")
  cells.put_title(edit rest, places.spacing, "Spacing")
  cells.put_title(edit rest, places.cost, "Cost")
  cells.put_check_titles(edit rest, places.shares)
  cells.put_text(edit rest, places.verdict, "Result\n")
}

// Adds the lines that have any of the page's bytes in `start..end`. Returns where the first begins.
pub fn Page.write(self, start: Size, end: Size, edit scratch: Scratch, edit out: Sheet) -> Size {
  var begins: Size? = none
  var at = header_size(@places)
  if start < at {
    add_header(@places, edit out)
    begins = 0
  }

  for run in @runs {
    if at >= end { break }
    stride = row_size(@places, run, @source.all.labels[run.line])
    if at + run.size() * stride > start {
      (skipped, kept) = (max(start - at, 0) / stride, min((end - at).ceil_div(stride), run.size()))
      first = Int(run.first)
      part = Run { ..run, first: Place(first + skipped), end: Place(first + kept) }
      @add_run(part, edit scratch, edit out)
      begins = begins else (at + skipped * stride)
    }

    at += run.size() * stride
  }

  begins else start
}

fn Page.add_run(self, run: Run, edit scratch: Scratch, edit out: Sheet) {
  all = @source.all
  label = all.labels[run.line]
  start = label.extra_bytes() + @places.joist_width

  scratch.pattern.clear()
  scratch.pattern.extend(label.text)
  scratch.pattern.grow_to(start + @places.verdict, ' ')
  scratch.pattern.extend(verdict(run))
  scratch.pattern.push('\n')
  cells.put_number(edit scratch.pattern, start + @places.board, all.timbers[run.line].length_mm)
  if run.cost is some(known) {
    cells.put_money(edit scratch.pattern, start + @places.cost, known.units)
  } else {
    scratch.pattern[start + @places.cost - 1] = '-'
  }

  scratch.work_out(@source, run)
  spacings = all.spacings[run.first..run.end]
  var at: Size = 0
  while at < spacings.size {
    // The rows that have the same governing check are copies, but for their numbers.
    end = at + count_same(scratch.governors[at..spacings.size])
    scratch.pattern[start + @places.governs..start + @places.verdict].fill(' ')
    cells.put_text(
      edit scratch.pattern,
      start + @places.governs,
      cells.concern(scratch.governors[at]),
    )

    edit rows = out.add_copies(scratch.pattern, end - at)
    put_numbers(
      edit rows[start..],
      scratch.pattern.size,
      @places,
      spacings[at..end],
      scratch.shares[at..end],
    )
    at = end
  }
}

simd fn count_same(governors: [Governor]) -> Size {
  first = governors[0]
  for at, governor in governors {
    if governor != first { return at }
  }

  governors.size
}

fn put_numbers(
  edit rows: [u8],
  stride: Size,
  places: Places,
  spacings: [Spacing],
  shares: [Shares],
) {
  require shares.size == spacings.size

  (spacing_end, share_ends) = (places.spacing, places.shares)
  var start: Size = 0
  for at, spacing in spacings {
    edit window = rows[start..start + sheet.slack]
    cells.put_spacing(edit window, spacing_end, spacing)
    cells.put_shares(edit window, share_ends, shares[at])
    start += stride
  }
}
