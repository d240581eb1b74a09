// Rooms, timber, loads and spacings for the tests, both fixed and drawn at random.
import sim
import ./rooms { Load, Room }
import ./spacings { Spacings }
import ./stock { Timber }
import ./units { Hundredths, Tenths, Thousandths }

pub fn hall() -> Room {
  Room {
    name: "Hall",
    span_mm: 3950,
    width_mm: 3000,
    bearing_mm: 50,
    dead_kpa: 0.5,
    live_kpa: 1.5,
    safety_factor: 2.4,
    max_gap_mm: 600,
    sag_ratio: 300,
    min_hz: 8,
  }
}

pub fn c24() -> Timber {
  Timber {
    grade: "C24",
    breadth_mm: 50,
    depth_mm: 200,
    length_mm: 4800,
    price: 30,
    bending_mpa: 24,
    shear_mpa: 4,
    stiffness_mpa: 11_000,
    density_kg_m3: 420,
  }
}

// Values generated from the types alone almost never make a floor that's near its limits.
pub fn likely_room() -> Room {
  Room {
    name: "Room",
    span_mm: 1000 + Sim.below(4000),
    width_mm: sim.one_of([90, 1245, 2450, 60 + Sim.below(6000)]),
    bearing_mm: sim.one_of([0, 50]),
    dead_kpa: Thousandths.units(Sim.below(1500)),
    live_kpa: Thousandths.units(Sim.below(4000)),
    safety_factor: Hundredths.units(100 + Sim.below(200)),
    max_gap_mm: sim.one_of([600, 450, 399]),
    sag_ratio: sim.one_of([150, 300, 480]),
    min_hz: Tenths.units(Sim.below(140)),
    max_sag_mm: if Sim.below(3) == 0 { Hundredths.units(300 + Sim.below(1200)) } else { none },
    max_depth_mm: if Sim.below(6) == 0 { 220 } else { none },
  }
}

// There are few depths and prices, so that lines compete and often tie.
pub fn likely_timber() -> Timber {
  Timber {
    grade: "Any",
    breadth_mm: sim.one_of([38, 45, 70, 160]),
    depth_mm: sim.one_of([145, 195, 220, 300]),
    length_mm: sim.one_of([3600, 4800, 7200]),
    price: Hundredths.units(1000 * Sim.below(5)),
    bending_mpa: if is_blank() { none } else { Hundredths.units(800 + Sim.below(3000)) },
    shear_mpa: if is_blank() { none } else { Hundredths.units(50 + Sim.below(400)) },
    stiffness_mpa: if is_blank() { none } else { 6000 + Sim.below(8000) },
    density_kg_m3: if is_blank() { none } else { 300 + Sim.below(400) },
  }
}

fn is_blank() -> Bool { Sim.below(25) == 24 }

// A load that's as long as the span.
pub fn across(room: Room, weight: Int, across_from_mm: Int, across_to_mm: Int) -> Load {
  Load { weight, across_from_mm, across_to_mm, along_from_mm: 0, along_to_mm: room.span_mm }
}

// A wall, a post or a bath, which is often against a wall or a support.
pub fn likely_load(room: Room) -> Load {
  (across_from_mm, across_to_mm) = likely_stretch(room.width_mm)
  (along_from_mm, along_to_mm) = likely_stretch(room.span_mm)
  weight = 1 + Sim.below(sim.one_of([10, 2000, 6000, 20_000]))
  Load { weight, across_from_mm, across_to_mm, along_from_mm, along_to_mm }
}

fn likely_stretch(whole: Int) -> (Int, Int) {
  size = min(sim.one_of([1, 100, whole, 1 + Sim.below(whole)]), whole)
  start = sim.one_of([0, whole - size, Sim.below(whole - size + 1)])
  (start, start + size)
}

pub fn with_likely_loads(room: Room) -> Room {
  Room { ..room, loads: List.filled_by(1 + Sim.below(3), _ => likely_load(room)) }
}

// They're listed as for --spacings.
pub fn spacings_of(listed: Str) -> Spacings {
  Spacings.read(listed) else panic("those are spacings")
}
