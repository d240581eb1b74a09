// One of the tables that `compare` prints. It's measured first, and then written a run at a time.
import hint
import ./beam { Check }
import ./cells { End, Label, gap }
import ./columns
import ./framing { Refusal }
import ./gauge { Demands, Gauge, Governor, Shares }
import ./rooms { Spacing }
import ./runs { Run, Runs }
import ./sheet { Sheet }

// A long list is printed as several tables, so that its text is never all in memory.
const rows_per_table = 1000

// Where the columns are, counted from the end of the joist's. Those that are aligned right are
// placed by their ends.
data Places {
  joist_width: Size = 0,
  board: Size = 0,
  spacing: End = 8,
  cost: Size = 0,
  shares: [End; 4] = [8; 4],
  governs: Size = 0,
  verdict: Size = 0,
}

pub type Page {
  runs: List<Run> = [],
  shares: List<Shares> = List.filled(rows_per_table, [0; 4]),
  governors: List<Governor> = List.filled(rows_per_table, 0),
  places: Places = Places {},
  runs_written: Size = 0,
  rows_written: Size = 0,
  pattern: List<u8> = [],  // What the rows of a run have in common.
}

pub fn Page.new() -> Page { Page {} }

// Starts on the next table, and adds its header. Returns false if there are no more rows. The
// labels are those of the timbers.
pub fn Page.turn(edit self, edit source: Runs, labels: [Label], edit out: Sheet) -> Bool {
  @runs.clear()
  (@runs_written, @rows_written) = (0, 0)

  demands = Demands.of(source.room)
  var rows = 0, is_gauged = true
  while rows < rows_per_table and source.next(rows_per_table - rows) is some(run) {
    (timber, spacings) = (source.timbers[run.line], source.spacings[run.first..run.end])
    gauged = Gauge.of(demands, timber)
    is_gauged = is_gauged and gauged.reaches(spacings[spacings.size - 1])
    if is_gauged {
      gauged.read(source.room, timber, spacings, edit @shares[rows..rows + run.size()])
    }

    @runs.push(run)
    rows += run.size()
  }

  if rows == 0 { return false }
  if is_gauged {
    gauge.find_governors(@shares[..rows], edit @governors[..rows])
    @places = @measure(source, labels)
    add_header(@places, edit out)
  } else {
    out.add(exact_table(@runs, source, labels))
    @runs.clear()
  }

  true
}

fn Page.measure(self, source: Runs, labels: [Label]) -> Places {
  var joist_width = 0, longest = 0, dearest = 0, greatest: Shares = [gauge.unknown; 4], rows = 0
  for run in @runs {
    rows += run.size()
    joist_width = max(joist_width, labels[run.line].width)
    longest = max(longest, source.timbers[run.line].length_mm)
    dearest = max(dearest, run.cost?.units else 0)
    greatest = gauge.greatest(greatest, @shares[rows - 1])  // Shares grow with the spacing.
  }

  var governs_width = "Governs".size
  for check in Check.all {
    if @governors[..rows].has(u8(Int(check))) {
      governs_width = max(governs_width, check.concern.size)
    }
  }

  board = gap + max("Board".size, cells.number_width(longest))
  spacing = board + gap + "Spacing".size
  cost = spacing + gap + max("Cost".size, cells.money_width(dearest))
  shares = cells.share_ends(cost, greatest)
  governs = shares[3] + gap
  verdict = governs + governs_width + gap
  Places {
    joist_width: max("Joist".size, joist_width),
    board,
    spacing,
    cost,
    shares,
    governs,
    verdict,
  }
}

fn add_header(places: Places, edit out: Sheet) {
  edit row = out.add_blank_line(places.joist_width + places.verdict + "Result".size)
  cells.put_text(edit row, 0, "Joist")
  edit rest = row[places.joist_width..]
  cells.put_title(edit rest, places.board, "Board")
  cells.put_title(edit rest, places.spacing, "Spacing")
  cells.put_title(edit rest, places.cost, "Cost")
  cells.put_check_titles(edit rest, places.shares)
  cells.put_text(edit rest, places.verdict, "Result")
}

// Adds the table's next run, or returns false if it has no more.
pub fn Page.add_run(edit self, source: Runs, labels: [Label], edit out: Sheet) -> Bool {
  run = @runs.get(@runs_written) else return false
  label = labels[run.line]
  start = label.extra_bytes() + @places.joist_width

  @pattern.clear()
  @pattern.extend(label.text)
  @pattern.grow_to(start + @places.verdict, ' ')
  @pattern.extend(verdict(run))
  @pattern.push('\n')
  cells.put_number(edit @pattern, start + @places.board, source.timbers[run.line].length_mm)
  if run.cost is some(known) {
    cells.put_money(edit @pattern, start + @places.cost, known.units)
  } else {
    @pattern[start + @places.cost - 1] = '-'
  }

  var spacings = source.spacings[run.first..run.end]
  while not spacings.is_empty() {
    // The rows that have the same governing check are copies, but for their numbers.
    governors = @governors[@rows_written..@rows_written + spacings.size]
    count = count_same(governors)
    @pattern[start + @places.governs..start + @places.verdict].fill(' ')
    cells.put_text(edit @pattern, start + @places.governs, cells.concern(governors[0]))

    edit rows = out.add_copies(@pattern, count)
    shares = @shares[@rows_written..@rows_written + count]
    put_numbers(edit rows[start..], @pattern.size, @places, spacings[..count], shares)
    spacings = spacings[count..]
    @rows_written += count
  }

  @runs_written += 1
  true
}

simd fn count_same(governors: [Governor]) -> Size {
  first = governors[0]
  for at, governor in governors {
    if governor != first { return at }
  }

  governors.size
}

fn put_numbers(
  edit rows: [u8],
  stride: Size,
  places: Places,
  spacings: [Spacing],
  shares: [Shares],
) {
  require shares.size == spacings.size

  hint.no_inline()

  (spacing_end, share_ends) = (places.spacing, places.shares)
  var start: Size = 0
  for at, spacing in spacings {
    edit window = rows[start..start + sheet.slack]
    cells.put_spacing(edit window, spacing_end, spacing)
    cells.put_shares(edit window, share_ends, shares[at])
    start += stride
  }
}

const refusals: List<Text> = Refusal.all.map(reason => "no: {reason.text}")

fn verdict(run: Run) -> Str {
  if run.refusal is some(reason) { refusals[Int(reason)] } else { "passes" }
}

// For a table with a share of 100,000% or more, which is beyond the gauge.
fn exact_table(all: [Run], source: Runs, labels: [Label]) -> Text {
  titles: List<Text> = ["Joist", "Board", "Spacing", "Cost"]
  var rows: List<List<Text>> = [titles + columns.check_titles() + ["Result"]]
  for run in all {
    timber = source.timbers[run.line]
    cost = if run.cost is some(known) { "{known}" } else { "-" }
    for spacing in source.spacings[run.first..run.end] {
      start: List<Text> = [labels[run.line].text, "{timber.length_mm}", "{spacing}", cost]
      rows.push(start + columns.checks(source.room, timber, spacing) + [Text(verdict(run))])
    }
  }

  columns.aligned(rows, "lrrrrrrrll")
}
