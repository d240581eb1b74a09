// Puts plans into words: the choice of depths, and the cutting list for one of them.
import parallel
import printf
import ./beam { Check }
import ./cells
import ./framing { Framing }
import ./gauge { Demands, Gauge, Shares }
import ./pen { Pen }
import ./plan { Plan, Shortfall, Survey }
import ./rooms { Room }
import ./sheet { Sheet }
import ./stock { Timber }

const caution =
  "These are simple beam formulas. Have an engineer check the floor before you build.\n"

// A stretch of the report, which one core writes.
type Part =
  | words(Text)
  | choices_header
  | choices(read Plan)
  | shortfall(read Shortfall)
  | cuts(read Plan)
  | checks(read Plan)
  | purchases(read Plan)
  | marks(read Plan)

// Returns the text in pieces.
pub fn whole(survey: Survey, floor: [Room], lines_left_out: Int) -> List<Sheet> {
  parts = outline(survey, lines_left_out)
  pens = parallel.map(parts, part => {
    var measured = Pen.measuring()
    if part is :choices_header | :choices(_) { add_rows(part, edit measured) }
    measured
  })

  var widest = Pen.measuring()
  for measured in pens { widest.widen(measured) }

  parallel.filled_by(parts.size, at => match parts[at] {
    :words(text) => Sheet.of(text)
    :shortfall(short) => shortfall(short, floor)
    else => {
      var measured = copy pens[at]
      if parts[at] is :choices_header | :choices(_) {
        measured.widen(widest)
      } else {
        add_rows(parts[at], edit measured)
      }

      measured.write((edit writer) => add_rows(parts[at], edit writer))
    }
  })
}

fn outline(survey: Survey, lines_left_out: Int) -> List<Part> {
  var remarks = survey.shortfalls.map(short => Part.shortfall(short))
  if lines_left_out > 0 {
    lines = lines_left_out.with_noun("line", "lines")
    remarks.push(:words("Left out for a missing value: {lines} of the supplier's list\n"))
  }

  best = survey.plans.first() else return remarks
  var parts: List<Part> = [:words("Layouts with a common depth, cheapest first\n"), :choices_header]
  for plan in survey.plans { parts.push(:choices(plan)) }
  if not remarks.is_empty() { parts.push(:words("\n")) }
  parts.append(remarks)
  parts.append([
    :words("\nCutting list for depth {best.depth}\n"),
    :cuts(best),
    :words("\nShare of each limit that's used\n"),
    :checks(best),
    :words("\nBoards to buy\n"),
    :purchases(best),
    :words("\nMarks, from the first wall to each joist's near face\n"),
    :marks(best),
    :words("\n{caution}"),
  ])
  parts
}

fn add_rows(part: Part, edit writer: Pen) {
  match part {
    :choices_header =>
      writer.header(["Depth", "Total", "Room", "Joist", "Spacing", "Cost", "Governs"], "rrllrrl")
    :choices(plan) => choices(plan, edit writer)
    :cuts(plan) => cuts(plan, edit writer)
    :checks(plan) => checks(plan, edit writer)
    :purchases(plan) => purchases(plan, edit writer)
    :marks(plan) => marks(plan, edit writer)
    :words(_) | :shortfall(_) => {}
  }
}

fn money(hundredths: i128) -> Text { "{hundredths / 100}.{Int(hundredths % 100).zero_pad(2)}" }

fn shares(framed: Framing) -> Shares {
  Gauge.of(Demands.of(framed.room), framed.timber).at(framed.room, framed.timber, framed.spacing)
}

// Lists what a plan costs, and what governs in each of its rooms.
fn choices(plan: Plan, edit writer: Pen) {
  for index, framed in plan.framings {
    if index == 0 {
      writer.number(plan.depth)
      writer.right(money(plan.cost))
    } else {
      writer.right("")
      writer.right("")
    }

    writer.left(framed.room.name)
    writer.joist(framed.timber)
    writer.number(framed.spacing)
    writer.money(framed.takeoff.cost.units)
    writer.end_row_with((edit out) => out.add(cells.concern(gauge.governor(shares(framed)))))
  }
}

fn shortfall(short: Shortfall, floor: [Room]) -> Sheet {
  var out = Sheet.new()
  out.reserve(100 + short.rooms.sum(index => floor[index].name.size + 2))
  out.add("At depth {short.depth}, nothing passes in: ")
  for at, index in short.rooms {
    name = floor[index].name
    if at > 0 { out.add(", ") }
    if cells.is_plain(name) { out.add(name) } else { out.add(printf.replace_control_chars(name)) }
  }

  out.add("\n")
  out
}

fn cuts(plan: Plan, edit writer: Pen) {
  writer.header(["Room", "Joist", "Count", "Cut to", "Board", "Per board", "Boards"], "llrrrrr")
  for framed in plan.framings {
    writer.left(framed.room.name)
    writer.joist(framed.timber)
    writer.number(framed.takeoff.joists)
    writer.number(framed.room.cut_length())
    writer.number(framed.timber.length_mm)
    writer.number(min(framed.takeoff.per_board, framed.takeoff.joists))
    writer.number(framed.takeoff.boards)
    writer.end_row()
  }
}

fn checks(plan: Plan, edit writer: Pen) {
  titles = Check.all.map(check => check.title)
  writer.header(["Room", "Spacing"] + titles + ["Governs"], "lrrrrrl")
  for framed in plan.framings {
    used = shares(framed)
    writer.left(framed.room.name)
    writer.number(framed.spacing)
    for share in used { writer.share(share) }
    writer.end_row_with((edit out) => out.add(cells.concern(gauge.governor(used))))
  }
}

fn purchases(plan: Plan, edit writer: Pen) {
  writer.header(["Joist", "Board", "Boards", "Price", "Cost"], "lrrrr")
  var boards = Map<Timber, Int>()
  for framed in plan.framings {
    boards.get_or_insert(framed.timber, 0) += framed.takeoff.boards
  }

  for timber, count in boards {
    writer.joist(timber)
    writer.number(timber.length_mm)
    writer.number(count)
    writer.money(timber.price.units)
    writer.right(money(i128(timber.price.units) * count))
    writer.end_row()
  }

  writer.left("Total")
  for _ in 0..3 { writer.right("") }
  writer.right(money(plan.cost))
  writer.end_row()
}

fn marks(plan: Plan, edit writer: Pen) {
  for framed in plan.framings {
    writer.left(framed.room.name)
    writer.end_row_with((edit out) => {
      for mark in framed.marks() {
        width = cells.number_width(mark)
        cells.put_number(edit out.add_blanks(width + 1), width, mark)
      }

      out.truncate(out.size - 1)
    })
  }
}

expect money(0) == "0.00" and money(120_705) == "1207.05"
