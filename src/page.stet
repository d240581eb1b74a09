// One of the tables that `compare` prints. It's measured first, so that any part of it can be
// written without the rest.
import parallel
import ./beam { Check, Usage }
import ./cells { End, Label, gap }
import ./columns
import ./doubling { Trial }
import ./framing { Refusal }
import ./gauge { Gauge, Governor, Shares }
import ./rooms { Spacing }
import ./runs { Place, Run, Runs }
import ./sheet { Sheet }

// A long list is printed as several tables, so that its text is never all in memory.
const rows_per_table = 1000

// Where the columns are, counted from the end of the joist's. Those that are aligned right are
// placed by their ends.
data Places {
  joist_width: Size = 0,
  board: Size = 0,
  spacing: End = 8,
  cost: Size = 0,
  shares: [End; 4] = [8; 4],
  governs: Size = 0,
  verdict: Size = 0,
}

pub type Page {
  opening: Sheet = Sheet.new(),  // The text that comes before the runs.
  runs: List<Run> = [],
  places: Places = Places {},
  pub readonly size: Size = 0,  // In bytes.
  figures: Figures = Figures {},
  pattern: List<u8> = [],  // What the rows of a run have in common.
}

// Scratch space for the figures of one run.
type Figures {
  shares: List<Shares> = List.filled(rows_per_table, [0; 4]),
  governors: List<Governor> = List.filled(rows_per_table, 0),
}

fn Figures.work_out(edit self, source: Runs, run: Run) {
  claim every at in 0..run.size() {
    spacing = source.spacings[run.first + at]
    if spacing <= source.spacings[run.end - 1] {
      gauge.are_exact(@shares[at], source.room, source.timbers[run.line], spacing)
        and @governors[at] == gauge.governor(@shares[at])
    }
  }

  spacings = source.spacings[run.first..run.end]
  timber = source.timbers[run.line]
  Gauge.of(source.demands, timber).read(source.room, timber, spacings, edit @shares[..run.size()])
  gauge.find_governors(@shares[..run.size()], edit @governors[..run.size()])
}

pub fn Page.new() -> Page { Page {} }

// Makes this the room's next table, below `heading`. The labels are those of the timbers.
pub fn Page.turn(edit self, heading: Str, edit source: Runs, labels: [Label]) {
  @opening.truncate(0)
  @opening.add(heading)
  @runs.clear()

  var rows = 0
  while rows < rows_per_table and source.next(rows_per_table - rows) is some(run) {
    @runs.push(run)
    rows += run.size()
  }

  if rows > 0 {
    if source.room.loads.is_empty()
        and measure(@runs, source, labels, edit @figures) is some(places) {
      @places = places
      add_header(places, edit @opening)
    } else {
      @opening.add(exact_table(@runs, source, labels))
      @runs.clear()
    }
  }

  @size = @opening.size + @runs.sum(run => run.size() * row_size(@places, run, labels[run.line]))
}

fn row_size(places: Places, run: Run, label: Label) -> Int {
  label.extra_bytes() + places.joist_width + places.verdict + verdict(run).size + 1
}

// Mostly it's enough to look at the ends of each run. Returns none if a share is beyond the gauge.
fn measure(all: [Run], source: Runs, labels: [Label], edit figures: Figures) -> Places? {
  var joist_width = "Joist".size, longest = 0, dearest = 0, governs_width = "Governs".size
  var greatest: Shares = [gauge.unknown; 4]
  for run in all {
    timber = source.timbers[run.line]
    joist_width = max(joist_width, labels[run.line].width)
    longest = max(longest, timber.length_mm)
    dearest = max(dearest, run.cost?.units else 0)

    gauged = Gauge.of(source.demands, timber)
    (closest, widest) = (source.spacings[run.first], source.spacings[run.end - 1])
    if not gauged.reaches(widest) { return none }
    greatest = gauge.greatest(greatest, gauged.at(source.room, timber, widest))

    for check in Check.all {
      if check.concern.size > governs_width and gauged.may_govern(check, closest, widest) {
        figures.work_out(source, run)
        if figures.governors[..run.size()].has(u8(Int(check))) {
          governs_width = check.concern.size
        }
      }
    }
  }

  board = gap + max("Board".size, cells.number_width(longest))
  spacing = board + gap + "Spacing".size
  cost = spacing + gap + max("Cost".size, cells.money_width(dearest))
  shares = cells.share_ends(cost, greatest)
  governs = shares[3] + gap
  verdict = governs + governs_width + gap
  Places { joist_width, board, spacing, cost, shares, governs, verdict }
}

fn add_header(places: Places, edit out: Sheet) {
  edit row = out.add_blanks(places.joist_width + places.verdict + "Result\n".size)
  cells.put_text(edit row, 0, "Joist")
  edit rest = row[places.joist_width..]
  cells.put_title(edit rest, places.board, "Board")
  cells.put_title(edit rest, places.spacing, "Spacing")
  cells.put_title(edit rest, places.cost, "Cost")
  cells.put_check_titles(edit rest, places.shares)
  cells.put_text(edit rest, places.verdict, "Result\n")
}

// Adds the rows that have any of the page's bytes in `start..end`. Returns where the first begins.
pub fn Page.write(
  edit self,
  start: Size,
  end: Size,
  source: Runs,
  labels: [Label],
  edit out: Sheet,
) -> Size {
  var begins: Size? = none
  if start < @opening.size {
    out.add(@opening.text()[start..min(end, @opening.size)])
    begins = start
  }

  var at: Size = @opening.size
  for index in 0..@runs.size {
    if at >= end { break }
    run = @runs[index]
    stride = row_size(@places, run, labels[run.line])
    if at + run.size() * stride > start {
      (skipped, kept) = (max(start - at, 0) / stride, min((end - at).ceil_div(stride), run.size()))
      first = Int(run.first)
      @add_run(
        Run { ..run, first: Place(first + skipped), end: Place(first + kept) },
        source,
        labels,
        edit out,
      )
      begins = begins else (at + skipped * stride)
    }

    at += run.size() * stride
  }

  begins else start
}

fn Page.add_run(edit self, run: Run, source: Runs, labels: [Label], edit out: Sheet) {
  label = labels[run.line]
  start = label.extra_bytes() + @places.joist_width

  @pattern.clear()
  @pattern.extend(label.text)
  @pattern.grow_to(start + @places.verdict, ' ')
  @pattern.extend(verdict(run))
  @pattern.push('\n')
  cells.put_number(edit @pattern, start + @places.board, source.timbers[run.line].length_mm)
  if run.cost is some(known) {
    cells.put_money(edit @pattern, start + @places.cost, known.units)
  } else {
    @pattern[start + @places.cost - 1] = '-'
  }

  @figures.work_out(source, run)
  spacings = source.spacings[run.first..run.end]
  var at: Size = 0
  while at < spacings.size {
    // The rows that have the same governing check are copies, but for their numbers.
    end = at + count_same(@figures.governors[at..spacings.size])
    @pattern[start + @places.governs..start + @places.verdict].fill(' ')
    cells.put_text(edit @pattern, start + @places.governs, cells.concern(@figures.governors[at]))

    edit rows = out.add_copies(@pattern, end - at)
    put_numbers(
      edit rows[start..],
      @pattern.size,
      @places,
      spacings[at..end],
      @figures.shares[at..end],
    )
    at = end
  }
}

simd fn count_same(governors: [Governor]) -> Size {
  first = governors[0]
  for at, governor in governors {
    if governor != first { return at }
  }

  governors.size
}

fn put_numbers(
  edit rows: [u8],
  stride: Size,
  places: Places,
  spacings: [Spacing],
  shares: [Shares],
) {
  require shares.size == spacings.size

  (spacing_end, share_ends) = (places.spacing, places.shares)
  var start: Size = 0
  for at, spacing in spacings {
    edit window = rows[start..start + sheet.slack]
    cells.put_spacing(edit window, spacing_end, spacing)
    cells.put_shares(edit window, share_ends, shares[at])
    start += stride
  }
}

const refusals: List<Text> = Refusal.all.map(reason => "no: {reason.text}")

fn verdict(run: Run) -> Str {
  if run.refusal is some(reason) { refusals[Int(reason)] } else { "passes" }
}

// For a room with loads, or a table with a share of 100,000% or more. Both are beyond the gauge.
fn exact_table(all: [Run], source: Runs, labels: [Label]) -> Text {
  titles: List<Text> = ["Joist", "Board", "Spacing", "Cost"]
  by_run = parallel.map(all, run => {
    timber = source.timbers[run.line]
    cost = if run.cost is some(known) { "{known}" } else { "-" }
    source.spacings[run.first..run.end].map(spacing => {
      start: List<Text> = [labels[run.line].text, "{timber.length_mm}", "{spacing}", cost]
      start + columns.checks(usage(source, run, spacing)) + [Text(verdict(run))]
    })
  })

  var rows: List<List<Text>> = [titles + columns.check_titles() + ["Result"]]
  for more in take by_run { rows.append(more) }
  columns.aligned(rows, "lrrrrrrrll")
}

fn usage(source: Runs, run: Run, spacing: Spacing) -> Usage {
  (room, timber) = (source.room, source.timbers[run.line])
  if room.loads.is_empty() { return beam.usage(room, timber, spacing) }
  if run.cost is none { return Usage { per_mille: List.filled(4, none) } }
  trial = Trial { room, timber, spacing }
  trial.usage(trial.joists() else panic("a run that has a cost has room for its twins"))
}
