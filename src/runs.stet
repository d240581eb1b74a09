// The rows of `compare`, a stretch of spacings at a time. They're put in order by
// unloaded_runs.stet or by loaded_runs.stet, and compare.stet chooses which.
import ./cells { Label }
import ./cutting { Kerf }
import ./framing { Refusal }
import ./rooms { Room }
import ./stock { Timber }
import ./units { Hundredths, Spacing }

// Every timber at every spacing, in one room. Each timber has a label, and the spacings are in
// ascending order.
pub data Combinations {
  room: read Room,
  timbers: [Timber],
  labels: [Label],
  spacings: [Spacing],
  kerf: Kerf,
}

// A place in the list of spacings, which has 5,000 at most.
pub type Place = u16

// One line of the supplier's list, at neighboring spacings that share a verdict and a cost. The
// cost is none if they can't be built.
pub data Run { line: Size, first: Place, end: Place, refusal: Refusal?, cost: Hundredths? }

pub fn Run.size(self) -> Int { Int(@end) - Int(@first) }

const refusals: List<Text> = Refusal.all.map(reason => "no: {reason.text}")

pub fn verdict(run: Run) -> Str {
  if run.refusal is some(reason) { refusals[Int(reason)] } else { "passes" }
}

// A long list is printed as several tables, so that its text is never all in memory.
pub const rows_per_table = 1000

// Replaces `table` with the next one's runs, or returns false if there are no more. `next` is told
// how many rows there's still room for.
pub inline fn fill(edit table: List<Run>, next: fn(Int) -> Run?) -> Bool {
  table.clear()
  var rows = 0
  while rows < rows_per_table and next(rows_per_table - rows) is some(run) {
    table.push(run)
    rows += run.size()
  }

  rows > 0
}
