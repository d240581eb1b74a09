import sim
import ./samples { across, hall, likely_load, likely_room }

fn parts(load: Load, width: Width, breadth: Breadth, spacing: Spacing) -> List<Int> {
  count = layout.joist_count(width, breadth, spacing)
  List.filled_by(count, index => Int(part(load, Seat.of(width, breadth, spacing, index))))
}

// The centers are at 25, 425, 825 and 1025.
fn parts_of(weight: Int, start: Int, end: Int) -> List<Int> {
  parts(across(hall(), weight, start, end), 1050, 50, 400)
}

test "a quarter of the way from one center to the next, three quarters go to the first" {
  expect parts_of(1000, 120, 130) == [750, 250, 0, 0]
  expect parts_of(1000, 870, 880) == [0, 0, 750, 250]
}

test "outside an end joist's center, that joist takes it all" {
  expect parts_of(1000, 0, 25) == [1000, 0, 0, 0]
  expect parts_of(1000, 1025, 1050) == [0, 0, 0, 1000]
  expect parts_of(1050, 0, 1050) == [225, 400, 300, 125]
}

test "a load that stops at a center gives the next joist nothing, and a hair more gives a newton" {
  expect parts_of(1000, 425, 825) == [0, 500, 500, 0]
  expect parts_of(1, 424, 826) == [1, 1, 1, 1]
}

// Cuts the load into strips of half a millimeter, each of which is all in one gap.
fn plain_parts(load: Load, width: Width, breadth: Breadth, spacing: Spacing) -> List<F64> {
  centers = layout.marks(width, breadth, spacing).map(mark => F64(mark) + F64(breadth) / 2.0)
  strips = 2 * (load.across_to_mm - load.across_from_mm)
  weight = F64(load.weight) / F64(strips)
  var found = List.filled(centers.size, 0.0)
  for strip in 0..strips {
    at = F64(load.across_from_mm) + 0.5 * F64(strip) + 0.25
    next = centers.partition_point(center => center < at)
    if next == 0 or next == centers.size {
      found[min(next, centers.size - 1)] += weight
    } else {
      way = (at - centers[next - 1]) / (centers[next] - centers[next - 1])
      found[next - 1] += weight * (1.0 - way)
      found[next] += weight * way
    }
  }

  found
}

test "each part is that of the load's strips, rounded up" (extra: u8) {
  room = Room { ..hall(), width_mm: 90 + Sim.below(2000) }
  (load, breadth, spacing) = (likely_load(room), sim.one_of([38, 45]), 90 + 2 * Int(extra))
  expected = plain_parts(load, room.width_mm, breadth, spacing)
  for index, found in parts(load, room.width_mm, breadth, spacing) {
    expect expected[index] - 1e-7 <= F64(found) < expected[index] + 1.0 + 1e-7
    expect (found == 0) == (expected[index] == 0.0)
  }
}

test "no weight is lost, in any room" (load: Load, breadth: Breadth, wanted: Spacing) {
  (width, spacing) = (max(load.across_to_mm, 2 * breadth), max(wanted, 2 * breadth))
  found = parts(load, width, breadth, spacing)
  expect load.weight <= found.sum() < load.weight + found.count(newtons => newtons > 0)
}

// By hand, with L = 4 m: a = 1, b = 3 and c = 0.5, so 1 kN bends as much as 351.6 N/m does, and
// puts 750 N on the nearer support. By Dunkerley's rule it bounces as 284.3 N/m does.
test "what a part adds to the checks, and several are each rounded alone" {
  stove = Load { ..across(hall(), 1000, 0, 10), along_from_mm: 725, along_to_mm: 1225 }
  turned = Load { ..stove, along_from_mm: 2725, along_to_mm: 3225 }
  seat = Seat.of(3000, 50, 400, 0)
  expect burden(Room { ..hall(), loads: [each(stove, turned)] }, seat)
    == Burden { newtons: 1000, duty: Duty { line_load: 352, bounce_load: 285, force: 750 } }
  expect burden(Room { ..hall(), loads: List.filled(3, Load { ..stove, weight: 1 }) }, seat)
    == Burden { newtons: 3, duty: Duty { line_load: 3, bounce_load: 3, force: 3 } }
}

test "a load along the whole of a joist is just an even load" {
  room = Room { ..hall(), span_mm: each(1, 4000, 25_000), bearing_mm: 0 }
  heaviest = Room { ..room, loads: List.filled(100, across(room, 100_000, 0, 10)) }
  even = 10_000_000_000 / room.span_mm
  expect burden(heaviest, Seat.of(3000, 50, 400, 0)).duty
    == Duty { line_load: even, bounce_load: even, force: 5_000_000 }
}

test "a bath in the middle adds more for bounce than for bending, and a post by a support less" {
  room = Room { ..hall(), span_mm: 3600 }
  bath = Load { ..across(room, 2380, 0, 10), along_from_mm: 1000, along_to_mm: 2800 }
  expect even_load(room, bath, 2380) == 980 and bounce_load(room, bath, 2380) == 1120

  post = Load { ..bath, along_from_mm: 0, along_to_mm: 100 }
  expect even_load(room, post, 2380) == 104 and bounce_load(room, post, 2380) == 10
}
