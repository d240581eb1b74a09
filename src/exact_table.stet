// A table of `compare` as plain text, for shares that the gauge can't give. It's much slower than a
// Page, and has to be made whole.
import parallel
import unicode
import ./beam { Check, Usage }
import ./runs { Combinations, Run, verdict }
import ./units { Spacing }

// `usage` gives the shares in a run's row for one spacing.
pub fn text(all: Combinations, table: [Run], usage: pure fn(Run, Spacing) -> Usage) -> Text {
  titles: List<Text> = ["Joist", "Board", "Spacing", "Cost"]
  by_run = parallel.map(table, run => {
    timber = all.timbers[run.line]
    cost = if run.cost is some(known) { "{known}" } else { "-" }
    all.spacings[run.first..run.end].map(spacing => {
      start: List<Text> = [all.labels[run.line].text, "{timber.length_mm}", "{spacing}", cost]
      start + checks(usage(run, spacing)) + [Text(verdict(run))]
    })
  })

  var rows: List<List<Text>> = [titles + check_titles() + ["Result"]]
  for more in take by_run { rows.append(more) }
  aligned(rows, "lrrrrrrrll")
}

fn check_titles() -> List<Text> { Check.all.map(check => Text(check.title)) + ["Governs"] }

// How much of each limit is used, and then the check that governs.
fn checks(usage: Usage) -> List<Text> {
  governing = usage.governing()?.concern else "?"
  usage.per_mille.map(used => percent(used)) + [Text(governing)]
}

fn percent(per_mille: i128?) -> Text {
  known = per_mille else return "?"
  "{known / 10}.{known % 10}%"
}

// Lines up rows, given a letter for each column: r to align it right, or l to align it left.
fn aligned(rows: [List<Text>], sides: Str) -> Text {
  unicode.format_table(rows, sides.bytes.map(side => if side == 'r' {
    unicode.Align.right
  } else {
    :left
  }))
}

expect percent(1001) == "100.1%" and percent(7) == "0.7%" and percent(none) == "?"
