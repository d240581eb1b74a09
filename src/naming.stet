// Tells apart the timbers of a cutting list that would have one name, though their strengths
// differ.
import unicode
import ./cells { Label }
import ./stock { Timber }

// Returns a name with the strengths for each timber that needs one.
pub fn long_names(timbers: [Timber]) -> Map<Timber, Text> {
  var namesakes = Map<Text, List<read Timber>>()
  for timber in timbers {
    namesakes.get_or_insert(look(cells.joist(timber)), []).push(timber)
  }

  var unclear = List<read Timber>()
  for _, alike in namesakes {
    if alike.any(other => not has_same_values(other, alike[0])) { unclear.extend(alike) }
  }

  var names = Map<Timber, Text>()
  while unclear.pop() is some(timber) {
    if names.has(timber) { continue }
    name = long_name(timber)

    // Another grade may itself end with these figures.
    if namesakes.get(look(Label.of(name))) is some(alike)
        and alike.any(other => not has_same_values(other, timber)) {
      unclear.extend(alike)
    }

    names[timber] = name
  }

  names
}

// The four that follow a long name. Density is one, though it isn't a strength.
fn has_same_values(one: Timber, other: Timber) -> Bool {
  one.bending_mpa == other.bending_mpa
    and one.shear_mpa == other.shear_mpa
    and one.stiffness_mpa == other.stiffness_mpa
    and one.density_kg_m3 == other.density_kg_m3
}

fn long_name(timber: Timber) -> Text {
  values = strengths(timber) else panic("a plan's timber has every value")
  "{cells.joist(timber).text} ({values})"
}

fn strengths(timber: Timber) -> Text? {
  bending = (try timber.bending_mpa).text().without_trailing_zeros()
  shear = (try timber.shear_mpa).text().without_trailing_zeros()
  "{bending}/{shear}/{try timber.stiffness_mpa}/{try timber.density_kg_m3}"
}

// What a reader sees of a name, who can't tell one kind of blank from another, or see what's
// invisible.
fn look(label: Label) -> Text {
  if cells.is_plain(label.text) { return label.text.trim() }

  var seen = ""
  for c in label.text.chars {
    if not unicode.is_default_ignorable(c) {
      seen.push_char(if c.is_space() { ' ' } else { c })
    }
  }

  unicode.nfc(seen.trim())
}
