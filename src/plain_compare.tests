// The plain version of `compare`, which works out every row by itself in exact arithmetic.
import printf
import unicode
import ./beam { Usage }
import ./cutting { Kerf }
import ./doubling { Joist, Trial }
import ./framing { Refusal }
import ./rooms { Room }
import ./stock { Timber }
import ./units { Hundredths, Spacing }

data Outcome { line: Size, spacing: Spacing, refusal: Refusal?, cost: Hundredths? }

// A loaded room's row that's refused for any reason but "over a limit" shows no figures.
fn is_blanked(room: Room, timber: Timber, spacing: Spacing) -> Bool {
  room.loads.size > 0 and framing.refusal(room, timber, spacing) is some(why) and why != :over_limit
}

fn outcomes(room: Room, timbers: [Timber], spacings: [Spacing], kerf: Kerf) -> List<Outcome> {
  var all = List<Outcome>()
  for line, timber in timbers {
    for spacing in spacings {
      fits = framing.misfit(room, timber, spacing) is none and not is_blanked(room, timber, spacing)
      cost = if fits { framing.takeoff(room, timber, spacing, kerf).cost } else { none }
      all.push(Outcome { line, spacing, refusal: framing.refusal(room, timber, spacing), cost })
    }
  }

  all.sort_by_int(it => if it.refusal is none and it.cost is some(cost) {
    cost.units
  } else {
    Int.max_value()
  })

  all
}

pub fn text(room: Room, timbers: [Timber], spacings: [Spacing], kerf: Kerf) -> Text {
  all = outcomes(room, timbers, spacings, kerf)
  passing = all.count(outcome => outcome.refusal is none)
  var listing = "{printf.replace_control_chars(room.name)}: {passing} of {all.size} pass\n"

  header = "Joist Board Spacing Cost Bending Shear Sag Bounce Governs Result".words()
    .map(title => Text(title))
  for page in all.chunks(1000) {
    rows = page.map(outcome => row(room, timbers[outcome.line], outcome))
    listing.add(aligned([copy header] + rows, "lrrrrrrrll"))
  }

  listing
}

fn row(room: Room, timber: Timber, outcome: Outcome) -> List<Text> {
  cost = if outcome.cost is some(known) { "{known}" } else { "-" }
  verdict = if outcome.refusal is some(reason) { "no: {reason.text}" } else { "passes" }
  [joist(timber), "{timber.length_mm}", "{outcome.spacing}", cost]
    + checks(room, timber, outcome.spacing)
    + [verdict]
}

pub fn joist(timber: Timber) -> Text { "{timber.breadth_mm}x{timber.depth_mm} {timber.grade}" }

pub fn joists(room: Room, timber: Timber, spacing: Spacing) -> List<Joist> {
  Trial { room, timber, spacing }.joists() else panic("there's room for the twins")
}

pub fn worst(room: Room, timber: Timber, spacing: Spacing) -> Usage {
  if room.loads.is_empty() { return beam.usage(room, timber, spacing) }
  if is_blanked(room, timber, spacing) { return Usage { per_mille: [none, none, none, none] } }
  all = joists(room, timber, spacing).map(one => beam.usage(room, timber, spacing, one.duty))
  Usage { per_mille: List.filled_by(4, k => all.filter_map(usage => usage.per_mille[k]).max()) }
}

pub fn checks(room: Room, timber: Timber, spacing: Spacing) -> List<Text> {
  figures(worst(room, timber, spacing))
}

pub fn figures(usage: Usage) -> List<Text> {
  governing = usage.governing()?.concern else "?"
  usage.per_mille.map(used => if used is some(n) { "{n / 10}.{n % 10}%" } else { "?" })
    + [Text(governing)]
}

pub fn aligned(rows: [List<Text>], sides: Str) -> Text {
  unicode.format_table(rows, sides.bytes.map(side => if side == 'r' {
    unicode.Align.right
  } else {
    :left
  }))
}
