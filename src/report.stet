// Puts plans into words: the choice of depths, and the cutting list for one of them.
import parallel
import printf
import ./beam { Check, Usage }
import ./cells
import ./doubling
import ./framing { Framing }
import ./gauge { Demands, Gauge, Share, Shares }
import ./layout { Step }
import ./naming
import ./pen { Pen }
import ./plan { Plan, Shortfall, Survey }
import ./rooms { Room }
import ./sheet { Sheet }
import ./stock { Timber }

const caution =
  "These are simple beam formulas. Have an engineer check the floor before you build.\n"

// The rooms of a table are shared among the cores, this many at a time.
const rooms_per_part = 250

type Table = choices | cuts | checks | burdens | purchases | marks

// The rows of a table for a plan's rooms from `first` to `end`.
data Rows { table: Table, plan: read Plan, first: Size, end: Size, has_header: Bool }

// A stretch of the report, which one core writes.
type Part = words(Text) | shortfall(read Shortfall) | rows(Rows)

// How many parts are in memory at once.
const parts_at_once = 48

pub fn write<E>(
  survey: Survey,
  floor: [Room],
  lines_left_out: Int,
  step: Step,
  add: fn([u8]) fails E,
) {
  parts = outline(survey, lines_left_out)
  bought = survey.plans.first()?.purchases() else []
  long_names = naming.long_names(bought.map(it => it.timber))
  pens = parallel.map(parts, part => {
    var measuring = Pen.measuring()
    if part is :rows(rows) { add_rows(rows, step, long_names, edit measuring) }
    measuring
  })

  var widest = Table.all.map(_ => Pen.measuring())
  for at, part in parts {
    if part is :rows(rows) { widest[Int(rows.table)].widen(pens[at]) }
  }

  var sheets = List.filled(parts_at_once, Sheet.new())
  for first in 0..parts.size by parts_at_once {
    count = min(parts_at_once, parts.size - first)
    sheets[..count].parallel_each((at, edit out) => {
      out.truncate(0)
      match parts[first + at] {
        :words(text) => out.add(text)
        :shortfall(short) => shortfall(short, floor, edit out)
        :rows(rows) => {
          var measured = copy pens[first + at]
          measured.widen(widest[Int(rows.table)])
          measured.write(edit out, (edit writer) => add_rows(rows, step, long_names, edit writer))
        }
      }
    })

    for out in sheets[..count] { add(out.text()) }
  }
}

fn outline(survey: Survey, lines_left_out: Int) -> List<Part> {
  var remarks = survey.shortfalls.map(short => Part.shortfall(short))
  if lines_left_out > 0 {
    lines = lines_left_out.with_noun("line", "lines")
    remarks.push(:words("Left out for a missing value: {lines} of the supplier's list\n"))
  }

  best = survey.plans.first() else return remarks
  var parts: List<Part> = [:words("Layouts with a common depth, cheapest first\n")]
  for rank, plan in survey.plans { parts.append(split(:choices, plan, has_header: rank == 0)) }
  if not remarks.is_empty() { parts.push(:words("\n")) }
  parts.append(remarks)

  parts.push(:words("\nCutting list for depth {best.depth}\n"))
  parts.append(split(:cuts, best))
  parts.push(:words("\nShare of each limit that's used\n"))
  parts.append(split(:checks, best))
  if best.framings.any(framed => not framed.room.loads.is_empty()) {
    parts.push(:words("\nJoists under the loads\n"))
    parts.append(split(:burdens, best))
  }

  parts.push(:words("\nBoards to buy\n"))
  parts.append(split(:purchases, best, size: best.framings.size))
  parts.push(:words("\nMarks, from the first wall to each joist's near face\n"))
  parts.append(split(:marks, best))
  parts.push(:words("\n{caution}"))
  parts
}

fn split(
  table: Table,
  plan: Plan,
  has_header: Bool = true,
  size: Size = rooms_per_part,
) -> List<Part> {
  count = plan.framings.size
  List.filled_by(count.ceil_div(size), number => {
    (first, end) = (number * size, min((number + 1) * size, count))
    Part.rows(Rows { table, plan, first, end, has_header: has_header and first == 0 })
  })
}

fn add_rows(rows: Rows, step: Step, long_names: Map<Timber, Text>, edit writer: Pen) {
  if rows.has_header { add_header(rows.table, edit writer) }
  framings = rows.plan.framings[rows.first..rows.end]
  match rows.table {
    :choices => choices(framings, if rows.first == 0 { rows.plan } else { none }, edit writer)
    :cuts => cuts(framings, long_names, edit writer)
    :checks => checks(framings, edit writer)
    :burdens => burdens(framings, edit writer)
    :purchases => purchases(rows.plan, long_names, edit writer)
    :marks => marks(framings, step, edit writer)
  }
}

fn add_header(table: Table, edit writer: Pen) {
  match table {
    :choices =>
      writer.header(["Depth", "Total", "Room", "Joist", "Spacing", "Cost", "Governs"], "rrllrrl")
    :cuts =>
      writer.header(["Room", "Joist", "Count", "Cut to", "Board", "Per board", "Boards"], "llrrrrr")
    :checks =>
      writer.header(["Room", "Spacing"] + Check.all.map(it => it.title) + ["Governs"], "lrrrrrl")
    :burdens => writer.header(
      ["Room", "Mark", "Twin", "Newtons"] + Check.all.map(it => it.title) + ["Governs"],
      "lrrrrrrrl",
    )
    :purchases => writer.header(["Joist", "Board", "Boards", "Price", "Cost"], "lrrrr")
    :marks => {}
  }
}

fn money(hundredths: i128) -> Text { "{hundredths / 100}.{Int(hundredths % 100).zero_pad(2)}" }

// A room's shares, each of which is the worst among its joists and pairs.
fn worst_shares(framed: Framing) -> Shares {
  claim if framed.room.loads.is_empty() {
    gauge.are_exact(result, framed.room, framed.timber, framed.spacing)
  }

  claim if not framed.room.loads.is_empty() {
    every k in 0..4 {
      framed.trial().is_worst(i128(result[k]), Check.all[k], framed.joists())
    }
  }

  claim result.all(share => 0 <= share <= 1000)

  if not framed.room.loads.is_empty() {
    return usage_as_shares(framed.trial().usage(framed.joists()))
  }

  proof doubling.without_loads(framed.trial())
  Gauge.of(Demands.of(framed.room), framed.timber).at(framed.room, framed.timber, framed.spacing)
}

// The same figures in the gauge's type, which is what's printed.
fn usage_as_shares(usage: Usage) -> Shares {
  claim every k in 0..4 { usage.per_mille[k] == i128(result[k]) }

  var found: Shares = [0; 4]
  for k in 0..4 {
    found[k] = Share(usage.per_mille[k] else panic("a framing has every value"))
  }

  found
}

// Lists what governs in each room. If a plan starts here, the first row has its depth and cost.
fn choices(framings: [Framing], starting: read Plan?, edit writer: Pen) {
  for index, framed in framings {
    if index == 0 and starting is some(plan) {
      writer.number(plan.depth)
      writer.right(money(plan.cost))
    } else {
      writer.right("")
      writer.right("")
    }

    writer.left(framed.room.name)
    writer.joist(framed.timber)
    writer.number(framed.spacing)
    writer.money(framed.takeoff.cost.units)
    writer.end_row_with((edit out) => out.add(cells.concern(gauge.governor(worst_shares(framed)))))
  }
}

fn shortfall(short: Shortfall, floor: [Room], edit out: Sheet) {
  out.reserve(100 + short.rooms.sum(index => floor[index].name.size + 2))
  out.add("At depth {short.depth}, nothing passes in: ")
  for at, index in short.rooms {
    name = floor[index].name
    if at > 0 { out.add(", ") }
    if cells.is_plain(name) { out.add(name) } else { out.add(printf.replace_control_chars(name)) }
  }

  out.add("\n")
}

fn add_name(timber: Timber, long_names: Map<Timber, Text>, edit writer: Pen) {
  if long_names.get(timber) is some(name) { writer.left(name) } else { writer.joist(timber) }
}

fn cuts(framings: [Framing], long_names: Map<Timber, Text>, edit writer: Pen) {
  for framed in framings {
    writer.left(framed.room.name)
    add_name(framed.timber, long_names, edit writer)
    writer.number(framed.takeoff.joists)
    writer.number(framed.room.cut_length())
    writer.number(framed.timber.length_mm)
    writer.number(min(framed.takeoff.per_board, framed.takeoff.joists))
    writer.number(framed.takeoff.boards)
    writer.end_row()
  }
}

fn checks(framings: [Framing], edit writer: Pen) {
  for framed in framings {
    writer.left(framed.room.name)
    writer.number(framed.spacing)
    end_with_shares(worst_shares(framed), edit writer)
  }
}

fn burdens(framings: [Framing], edit writer: Pen) {
  for framed in framings {
    if framed.room.loads.is_empty() { continue }
    for joist in framed.joists() {
      if joist.newtons == 0 { continue }
      writer.left(framed.room.name)
      writer.number(joist.mark)
      if joist.twin is some(twin) { writer.number(twin) } else { writer.right("-") }
      writer.number(joist.newtons)
      end_with_shares(
        usage_as_shares(beam.usage(framed.room, framed.timber, framed.spacing, joist.duty)),
        edit writer,
      )
    }
  }
}

fn end_with_shares(used: Shares, edit writer: Pen) {
  for share in used { writer.share(share) }
  writer.end_row_with((edit out) => out.add(cells.concern(gauge.governor(used))))
}

fn purchases(plan: Plan, long_names: Map<Timber, Text>, edit writer: Pen) {
  for bought in plan.purchases() {
    add_name(bought.timber, long_names, edit writer)
    writer.number(bought.timber.length_mm)
    writer.number(Int(bought.boards))
    writer.money(bought.timber.price.units)
    writer.right(money(bought.cost))
    writer.end_row()
  }

  writer.left("Total")
  for _ in 0..3 { writer.right("") }
  writer.right(money(plan.cost))
  writer.end_row()
}

fn marks(framings: [Framing], step: Step, edit writer: Pen) {
  for framed in framings {
    writer.left(framed.room.name)
    writer.end_row_with((edit out) => {
      for mark in framed.rounded_marks(step) {
        width = cells.number_width(mark)
        cells.put_number(edit out.add_blanks(width + 1), width, mark)
      }

      out.truncate(out.size - 1)
    })
  }
}

expect money(0) == "0.00" and money(120_705) == "1207.05"
