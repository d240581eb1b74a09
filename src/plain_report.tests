// The plain version of the plan's text, which has the library line up its tables.
import printf
import unicode
import ./beam
import ./framing { Framing }
import ./plain_compare
import ./plan { Plan, Shortfall, Survey }
import ./rooms { Room }
import ./stock { Timber }

const caution =
  "These are simple beam formulas. Have an engineer check the floor before you build.\n"

pub fn whole(survey: Survey, floor: [Room], lines_left_out: Int, step: Int) -> Text {
  remarks =
    survey.shortfalls.map(short => shortfall(short, floor)).join("") + left_out(lines_left_out)
  best = survey.plans.first() else return remarks
  sections: List<Text> = [choices(survey.plans), remarks, cutting_list(best, step), caution]
  sections.filter(section => not section.is_empty()).join("\n")
}

fn left_out(count: Int) -> Text {
  if count == 0 { return "" }
  "Left out for a missing value: {count.with_noun("line", "lines")} of the supplier's list\n"
}

fn money(hundredths: i128) -> Text { "{hundredths / 100}.{Int(hundredths % 100).zero_pad(2)}" }

// Lists what each plan costs, and what governs in each of its rooms.
fn choices(plans: [Plan]) -> Text {
  var rows: List<List<Text>> = [["Depth", "Total", "Room", "Joist", "Spacing", "Cost", "Governs"]]
  for plan in plans {
    for index, framed in plan.framings {
      governing = plain_compare.worst(framed.room, framed.timber, framed.spacing).governing()
        else panic("a framing has every value")
      rows.push([
        if index == 0 { "{plan.depth}" } else { "" },
        if index == 0 { money(plan.cost) } else { "" },
        framed.room.name,
        plain_compare.joist(framed.timber),
        "{framed.spacing}",
        "{framed.takeoff.cost}",
        governing.concern,
      ])
    }
  }

  "Layouts with a common depth, cheapest first\n" + plain_compare.aligned(rows, "rrllrrl")
}

fn shortfall(short: Shortfall, floor: [Room]) -> Text {
  names = short.rooms.map(index => floor[index].name[..])
  "At depth {short.depth}, nothing passes in: {printf.replace_control_chars(names.join(", "))}\n"
}

fn cutting_list(plan: Plan, step: Int) -> Text {
  [
    "Cutting list for depth {plan.depth}\n{cuts(plan)}",
    "Share of each limit that's used\n{checks(plan)}{burdens(plan)}",
    "Boards to buy\n{purchases(plan)}",
    "Marks, from the first wall to each joist's near face\n{marks(plan, step)}",
  ].join("\n")
}

fn strengths(timber: Timber) -> Text {
  values = [
    F64(timber.bending_mpa else 0),
    F64(timber.shear_mpa else 0),
    F64(timber.stiffness_mpa else 0),
    F64(timber.density_kg_m3 else 0),
  ]
  values.map(value => "{value}").join("/")
}

fn as_seen(name: Text) -> Text {
  printed = plain_compare.aligned([[name]], "l").char_list()
  visible = printed.filter(c => not unicode.is_default_ignorable(c))
  unicode.nfc(visible.map(c => if c.is_space() { Text(" ") } else { "{c}" }).join("").trim())
}

// A timber's strengths follow its name if one with other strengths has that name, or is given it.
fn timber_names(plan: Plan) -> Map<Timber, Text> {
  short = Map.of(plan.framings, framed => (copy framed.timber, plain_compare.joist(framed.timber)))
  var names = copy short
  for _ in 0..short.size {
    for timber, name in short {
      is_unclear = short.any(
        (other, others) => strengths(other) != strengths(timber)
          and [as_seen(others), as_seen(names[other])].has(as_seen(name))
      )
      if is_unclear { names[timber] = "{name} ({strengths(timber)})" }
    }
  }

  names
}

fn cuts(plan: Plan) -> Text {
  names = timber_names(plan)
  var rows: List<List<Text>> = [
    ["Room", "Joist", "Count", "Cut to", "Board", "Per board", "Boards"],
  ]
  for framed in plan.framings {
    rows.push([
      framed.room.name,
      names[framed.timber],
      "{framed.takeoff.joists}",
      "{framed.room.cut_length()}",
      "{framed.timber.length_mm}",
      "{min(framed.takeoff.per_board, framed.takeoff.joists)}",
      "{framed.takeoff.boards}",
    ])
  }

  plain_compare.aligned(rows, "llrrrrr")
}

fn checks(plan: Plan) -> Text {
  header: List<Text> = ["Room", "Spacing"]
  var rows: List<List<Text>> = [header + ["Bending", "Shear", "Sag", "Bounce", "Governs"]]
  for framed in plan.framings {
    start: List<Text> = [framed.room.name, "{framed.spacing}"]
    rows.push(start + plain_compare.checks(framed.room, framed.timber, framed.spacing))
  }

  plain_compare.aligned(rows, "lrrrrrl")
}

fn burdens(plan: Plan) -> Text {
  var rows: List<List<Text>> = [
    ["Room", "Mark", "Twin", "Newtons", "Bending", "Shear", "Sag", "Bounce", "Governs"],
  ]
  for framed in plan.framings {
    for joist in framed.joists().filter(it => it.newtons > 0) {
      twin = if joist.twin is some(mark) { "{mark}" } else { "-" }
      start: List<Text> = [framed.room.name, "{joist.mark}", twin, "{joist.newtons}"]
      usage = beam.usage(framed.room, framed.timber, framed.spacing, joist.duty)
      rows.push(start + plain_compare.figures(usage))
    }
  }

  if rows.size == 1 { return "" }
  "\nJoists under the loads\n" + plain_compare.aligned(rows, "lrrrrrrrl")
}

fn purchases(plan: Plan) -> Text {
  names = timber_names(plan)
  var boards = Map<Timber, Int>()
  for framed in plan.framings {
    boards.get_or_insert(framed.timber, 0) += framed.takeoff.boards
  }

  var rows: List<List<Text>> = [["Joist", "Board", "Boards", "Price", "Cost"]]
  for timber, count in boards {
    cost = money(i128(timber.price.units) * count)
    rows.push([names[timber], "{timber.length_mm}", "{count}", "{timber.price}", cost])
  }

  rows.push(["Total", "", "", "", money(plan.cost)])
  plain_compare.aligned(rows, "lrrrr")
}

fn marks(plan: Plan, step: Int) -> Text {
  var rows = List<List<Text>>()
  for framed in plan.framings {
    rows.push([framed.room.name, rounded(framed, step).map(mark => "{mark}").join(" ")])
  }

  plain_compare.aligned(rows, "ll")
}

fn rounded(framed: Framing, step: Int) -> List<Int> {
  exact = framed.marks()
  if not framed.room.loads.is_empty() { return exact }

  var moved = copy exact
  for i in 1..exact.size - 1 {
    past = exact[i] % step
    moved[i] += if 2 * past <= step { -past } else { step - past }
  }

  for i in 1..moved.size {
    gap = moved[i] - moved[i - 1]
    is_allowed = framed.timber.breadth_mm <= gap <= framed.room.max_gap_mm
      and beam.passes(framed.room, framed.timber, gap)
    if not is_allowed { return exact }
  }

  moved
}
