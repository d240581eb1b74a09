// Has several cores make the blocks of a long output, and print them in turn.
//
// Nearly all of the time goes in the system's writes, which can't overlap. They're quickest from
// the cache of the core that made the block, and when each is of the same power of two, so that it
// fills whole pages of the file.
import cores
import tasks
import ./compare { Listing }

data Pace {
  runners: Int,
  block_size: Size = 256 * 1024,

  // Waking a core can take far longer than printing a block, so a runner looks for the baton this
  // many times before it sleeps. That's a millisecond or two.
  patience: Size = 40_000,
}

// Two can make blocks while the third prints.
const max_runners = 3

// A shorter listing isn't worth starting cores for.
const min_rows = 5000

const baton_passed = tasks.Notify.new()

// The number of the block that's to be printed next.
type Baton { number: Size = 0 }

fn Baton.is_at(self, number: Size) -> Bool { @number == number }

fn Baton.pass(edit self) {
  @number += 1
  baton_passed.wake_all()
}

locked port Turns = Baton { is_at, pass }

// Passes the whole of a listing to `print`, in order.
pub fn run<E: Copy>(listing: Listing, print: concurrent fn([u8]) fails E) {
  // With loads, a part is as slow to skip as to make, and the cores already share each table.
  is_alone = listing.rows() < min_rows or listing.has_loads()
  runners = if is_alone { 1 } else { min(cores.count(), max_runners) }
  run_at(Pace { runners }, listing, print)
}

// Each runner reads its own copy of the listing, and skips the others' blocks.
fn run_at<E: Copy>(pace: Pace, listing: Listing, print: concurrent fn([u8]) fails E) {
  with Turns = Baton {} {
    cores.each(pace.runners, runner => {
      var mine = copy listing, number = runner
      loop {
        block = mine.part(number * pace.block_size, pace.block_size)
        if block.is_empty() or not wait_for_turn(number, pace.patience) { return }
        print(block)
        Turns.pass()
        number += pace.runners
      }
    })
  }
}

// Returns false if another runner has failed.
fn wait_for_turn(number: Size, patience: Size) -> Bool {
  for _ in 0..patience {
    if Turns.is_at(number) { return true }
  }

  baton_passed.wait_until(forever, () => Turns.is_at(number))
}
