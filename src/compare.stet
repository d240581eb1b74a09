// Lists every combination of timber and spacing for a room, with what governs it.
import printf
import ./columns
import ./cutting { Kerf }
import ./framing { Refusal }
import ./rooms { Hundredths, Room, Spacing }
import ./stock { Timber }

// A long list is printed as several tables, so that its text is never all in memory.
const rows_per_table = 1000

// The cost is none if the combination can't be built.
data Outcome { line: Size, spacing: Spacing, refusal: Refusal?, cost: Hundredths? }

// Those that pass come first, from the cheapest. The rest follow in the supplier's order.
fn outcomes(room: Room, timbers: [Timber], spacings: [Spacing], kerf: Kerf) -> List<Outcome> {
  var all = List<Outcome>()
  for line, timber in timbers {
    for spacing in spacings {
      fits = framing.misfit(room, timber, spacing) is none
      cost = if fits { framing.takeoff(room, timber, spacing, kerf).cost } else { none }
      all.push(Outcome { line, spacing, refusal: framing.refusal(room, timber, spacing), cost })
    }
  }

  all.sort_by_int(it => if it.refusal is none and it.cost is some(cost) {
    cost.units
  } else {
    Int.max_value()
  })

  all
}

pub fn write<E>(
  room: Room,
  timbers: [Timber],
  spacings: [Spacing],
  kerf: Kerf,
  add: fn([u8]) fails E,
) {
  all = outcomes(room, timbers, spacings, kerf)
  passing = all.count(outcome => outcome.refusal is none)
  add("{printf.replace_control_chars(room.name)}: {passing} of {all.size} pass\n")

  header = ["Joist", "Board", "Spacing", "Cost"].map(title => Text(title))
    + columns.check_titles()
    + ["Result"]
  for page in all.chunks(rows_per_table) {
    rows = page.map(outcome => row(room, timbers[outcome.line], outcome))
    add(columns.aligned([copy header] + rows, "lrrrrrrrll"))
  }
}

fn row(room: Room, timber: Timber, outcome: Outcome) -> List<Text> {
  cost = if outcome.cost is some(known) { "{known}" } else { "-" }
  verdict = if outcome.refusal is some(reason) { "no: {reason.text}" } else { "passes" }
  [columns.joist(timber), "{timber.length_mm}", "{outcome.spacing}", cost]
    + columns.checks(room, timber, outcome.spacing)
    + [verdict]
}
