// Cells as plain text, for a table of `compare` whose shares are beyond the gauge.
import unicode
import ./beam { Check, Usage }

pub fn check_titles() -> List<Text> { Check.all.map(check => Text(check.title)) + ["Governs"] }

// How much of each limit is used, and then the check that governs.
pub fn checks(usage: Usage) -> List<Text> {
  governing = usage.governing()?.concern else "?"
  usage.per_mille.map(used => percent(used)) + [Text(governing)]
}

fn percent(per_mille: i128?) -> Text {
  known = per_mille else return "?"
  "{known / 10}.{known % 10}%"
}

// Lines up rows, given a letter for each column: r to align it right, or l to align it left.
pub fn aligned(rows: [List<Text>], sides: Str) -> Text {
  unicode.format_table(rows, sides.bytes.map(side => if side == 'r' {
    unicode.Align.right
  } else {
    :left
  }))
}

expect percent(1001) == "100.1%" and percent(7) == "0.7%" and percent(none) == "?"
