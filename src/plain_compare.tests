// The plain version of `compare`, which works out every row by itself in exact arithmetic.
import printf
import unicode
import ./beam
import ./cutting { Kerf }
import ./framing { Refusal }
import ./rooms { Hundredths, Room, Spacing }
import ./stock { Timber }

data Outcome { line: Size, spacing: Spacing, refusal: Refusal?, cost: Hundredths? }

fn outcomes(room: Room, timbers: [Timber], spacings: [Spacing], kerf: Kerf) -> List<Outcome> {
  var all = List<Outcome>()
  for line, timber in timbers {
    for spacing in spacings {
      fits = framing.misfit(room, timber, spacing) is none
      cost = if fits { framing.takeoff(room, timber, spacing, kerf).cost } else { none }
      all.push(Outcome { line, spacing, refusal: framing.refusal(room, timber, spacing), cost })
    }
  }

  all.sort_by_int(it => if it.refusal is none and it.cost is some(cost) {
    cost.units
  } else {
    Int.max_value()
  })

  all
}

pub fn text(room: Room, timbers: [Timber], spacings: [Spacing], kerf: Kerf) -> Text {
  all = outcomes(room, timbers, spacings, kerf)
  passing = all.count(outcome => outcome.refusal is none)
  var listing = "{printf.replace_control_chars(room.name)}: {passing} of {all.size} pass\n"

  header = "Joist Board Spacing Cost Bending Shear Sag Bounce Governs Result".words()
    .map(title => Text(title))
  for page in all.chunks(1000) {
    rows = page.map(outcome => row(room, timbers[outcome.line], outcome))
    listing.add(aligned([copy header] + rows, "lrrrrrrrll"))
  }

  listing
}

fn row(room: Room, timber: Timber, outcome: Outcome) -> List<Text> {
  cost = if outcome.cost is some(known) { "{known}" } else { "-" }
  verdict = if outcome.refusal is some(reason) { "no: {reason.text}" } else { "passes" }
  [joist(timber), "{timber.length_mm}", "{outcome.spacing}", cost]
    + checks(room, timber, outcome.spacing)
    + [verdict]
}

pub fn joist(timber: Timber) -> Text { "{timber.breadth_mm}x{timber.depth_mm} {timber.grade}" }

pub fn checks(room: Room, timber: Timber, spacing: Spacing) -> List<Text> {
  usage = beam.usage(room, timber, spacing)
  governing = usage.governing()?.concern else "?"
  usage.per_mille.map(used => if used is some(n) { "{n / 10}.{n % 10}%" } else { "?" })
    + [Text(governing)]
}

pub fn aligned(rows: [List<Text>], sides: Str) -> Text {
  unicode.format_table(rows, sides.bytes.map(side => if side == 'r' {
    unicode.Align.right
  } else {
    :left
  }))
}
