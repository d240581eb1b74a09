import ./cells
import ./plain_compare
import ./samples { c24, hall }
import ./units { Spacing }

type Paper { text: List<u8> = [], room: Int }
type OutOfPaper {}

fn Paper.print(edit self, block: [u8]) -> Bool {
  if block.size > @room - @text.size { return false }
  @text.extend(block)
  true
}

fn Paper.printed(self) -> List<u8> { @text }

locked port Printer = Paper { print, printed }

const ascending: List<Spacing> = [300, 400, 450, 600, 700]

// Returns what was printed, and whether the run failed.
fn print_on(room: Int, pace: Pace) -> (List<u8>, Bool) {
  (floor, timbers, labels) = ([hall()], [c24()], [cells.joist(c24())])
  listing = Listing.of(floor, timbers, labels, ascending, 3)
  with Printer = Paper { room } {
    run_at(pace, listing, block => if not Printer.print(block) { fail OutOfPaper {} }) catch _ {
      return (Printer.printed(), true)
    }

    (Printer.printed(), false)
  }
}

test "the blocks come in order, however the runners are interleaved" {
  expected = plain_compare.text(hall(), [c24()], ascending, 3)
  pace = Pace { runners: each(1, 2, 3), block_size: each(64, 1000), patience: each(0, 2) }
  simulate(() => { expect print_on(1000, pace) == (copy expected.bytes, false) })
}

test "a failure stops every runner, and nothing is printed after it" {
  expected = plain_compare.text(hall(), [c24()], ascending, 3)
  pace = Pace { runners: 3, block_size: 64, patience: 2 }
  simulate(() => {
    expect print_on(150, pace) == (copy expected.bytes[..128], true)
  })
}
