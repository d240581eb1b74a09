// Lists every combination of timber and spacing for a room, with what governs it.
import printf
import ./columns
import ./cutting { Kerf }
import ./rooms { Room, Spacing }
import ./runs { Run, Runs }
import ./stock { Timber }

// A long list is printed as several tables, so that its text is never all in memory.
const rows_per_table = 1000

pub fn write<E>(
  room: Room,
  timbers: [Timber],
  spacings: [Spacing],
  kerf: Kerf,
  add: fn([u8]) fails E,
) {
  var listed = Runs.of(room, timbers, spacings, kerf)
  (passing, all) = (listed.count_passing(), timbers.size * spacings.size)
  add("{printf.replace_control_chars(room.name)}: {passing} of {all} pass\n")

  header = ["Joist", "Board", "Spacing", "Cost"].map(title => Text(title))
    + columns.check_titles()
    + ["Result"]
  loop {
    var rows = List<List<Text>>()
    while rows.size < rows_per_table and listed.next(rows_per_table - rows.size) is some(run) {
      for spacing in spacings[run.first..run.end] {
        rows.push(row(room, timbers[run.line], spacing, run))
      }
    }

    if rows.is_empty() { return }
    add(columns.aligned([copy header] + rows, "lrrrrrrrll"))
  }
}

fn row(room: Room, timber: Timber, spacing: Spacing, run: Run) -> List<Text> {
  cost = if run.cost is some(known) { "{known}" } else { "-" }
  verdict = if run.refusal is some(reason) { "no: {reason.text}" } else { "passes" }
  [columns.joist(timber), "{timber.length_mm}", "{spacing}", cost]
    + columns.checks(room, timber, spacing)
    + [verdict]
}
