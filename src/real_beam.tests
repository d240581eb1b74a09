// A joist as a simply supported beam with its parts where they stand, in meters and newtons. It
// takes no even load in their place, so it can judge the formulas that do.
import math { pi }
import sim
import ./beam { Duty, Plies }
import ./doubling { Trial }
import ./rooms { Load, Room }
import ./samples { c24, hall, likely_load, likely_room, likely_timber }
import ./sharing { Seat }
import ./stock { Timber }
import ./units { Tenths }

// A weight in N/m, between two fractions of the span.
data Stretch { weight: F64, start: F64, end: F64 }

const waves = 8

// The integral of cos(k π x) over the stretch.
fn Stretch.cosines(self, k: Int) -> F64 {
  turn = F64(k) * pi
  if k == 0 { @end - @start } else { ((turn * @end).sin() - (turn * @start).sin()) / turn }
}

// The even weight that has the same lowest frequency. By Rayleigh and Ritz's method, that's the
// greatest eigenvalue of a matrix that has a row for each sine wave.
fn modal_weight(stretches: [Stretch]) -> F64 {
  matrix = List.filled_by(waves, row => List.filled_by(waves, column => {
    (i, j) = (row + 1, column + 1)
    stretches.sum(it => it.weight * (it.cosines(i - j) - it.cosines(i + j))) / F64(i * i * j * j)
  }))

  var shape = List.filled(waves, 1.0), size = 0.0
  for _ in 0..40 {
    next = matrix.map(row => List.filled_by(waves, k => row[k] * shape[k]).sum())
    size = next.sum(x => x * x).sqrt()
    shape = next.map(x => x / size)
  }

  size
}

fn lowest_hz(trial: Trial, index: Int, plies: Plies) -> F64? {
  (room, timber) = (trial.room, trial.timber)
  (span, inset) = (F64(room.span_mm + room.bearing_mm) / 1e3, F64(room.bearing_mm) / 2e3)
  (b, d) = (F64(plies * timber.breadth_mm) / 1e3, F64(timber.depth_mm) / 1e3)
  floor = F64(room.dead_kpa) * F64(trial.spacing) + F64(try timber.density_kg_m3) * 9.81 * b * d

  var stretches: List<Stretch> = [Stretch { weight: floor, start: 0.0, end: 1.0 }]
  seat = Seat.of(room.width_mm, timber.breadth_mm, trial.spacing, index)
  for load in room.loads {
    (start, end) = (inset + F64(load.along_from_mm) / 1e3, inset + F64(load.along_to_mm) / 1e3)
    weight = F64(sharing.part(load, seat)) / (end - start)
    stretches.push(Stretch { weight, start: start / span, end: end / span })
  }

  rigidity = F64(try timber.stiffness_mpa) * 1e6 * b * d.powi(3) / 12.0
  pi / (2.0 * span * span) * (rigidity * 9.81 / modal_weight(stretches)).sqrt()
}

fn rounded_hz(trial: Trial, index: Int, plies: Plies) -> Text {
  (lowest_hz(trial, index, plies) else panic("every value was given")).to_fixed(2)
}

test "the model gives the known frequencies of a bare joist and of a pair under a bath" {
  expect rounded_hz(Trial { room: hall(), timber: c24(), spacing: 400 }, 0, 1) == "11.99"

  bath = Load {
    weight: 4000,
    across_from_mm: 3300,
    across_to_mm: 4200,
    along_from_mm: 1000,
    along_to_mm: 2800,
  }

  room = Room { ..hall(), span_mm: 3600, width_mm: 4300, loads: [bath] }
  timber = Timber {
    ..c24(),
    breadth_mm: 45,
    depth_mm: 220,
    stiffness_mpa: 8000,
    density_kg_m3: 370,
  }

  expect rounded_hz(Trial { room, timber, spacing: 600 }, 6, 2) == "7.78"
}

// Each is given the least limit that it doesn't meet, since a drawn one is seldom close.
test "no joist or pair passes for bounce below min_hz, wherever its loads stand" (count: u8) {
  bare = Room { ..likely_room(), width_mm: 1245 }
  room = Room { ..bare, loads: List.filled_by(1 + Int(count) % 4, _ => likely_load(bare)) }
  trial = Trial { room, timber: likely_timber(), spacing: 320 + Sim.below(281) }
  for index in 0..trial.size_without_twins() {
    for plies in 1..=2 {
      hz = lowest_hz(trial, index, plies) else return
      too_high = Tenths.units((10.0 * hz).floor().to_int_clamped(0, 1000) + 1)
      strict = Room { ..room, min_hz: units.Frequency.of(too_high) else continue }
      duty = Duty { ..trial.burden(index).duty, plies }
      expect beam.ratio(:bounce, strict, trial.timber, trial.spacing, duty) is some(found)
        and not found.is_within()
    }
  }
}
