// A kind of board, packed into two words. It has all that the checks and the cutting depend on.
must only panic explicitly

import ./stock { Timber }

pub data Kind {
  size: u64,       // The depth, the breadth and the length, from the high bits down.
  strengths: u64,  // Bending, shear, stiffness and density, likewise.
}

pub fn Kind.depth(self) -> Size { Int(@size >> 27) }
pub fn Kind.breadth(self) -> Size { Int(@size >> 17 & 0x3ff) }
pub fn Kind.length(self) -> Size { Int(@size & 0x1_ffff) }

// These are in the units of Timber's fields.
pub fn Kind.bending(self) -> Size { Int(@strengths >> 43) }
pub fn Kind.shear(self) -> Size { Int(@strengths >> 28 & 0x7fff) }
pub fn Kind.stiffness(self) -> Size { Int(@strengths >> 11 & 0x1_ffff) }
pub fn Kind.density(self) -> Size { Int(@strengths & 0x7ff) }

// Each of the timber's values is there, and can be read back.
pub spec fn Kind.is_of(self, timber: Timber) -> Bool {
  @depth() == timber.depth_mm
    and @breadth() == timber.breadth_mm
    and @length() == timber.length_mm
    and timber.bending_mpa is some(bending)
    and @bending() == bending.units
    and timber.shear_mpa is some(shear)
    and @shear() == shear.units
    and timber.stiffness_mpa is some(stiffness)
    and @stiffness() == stiffness
    and timber.density_kg_m3 is some(density)
    and @density() == density
}

// If one of Timber's ranges outgrows its bits here, this can't be proved.
pub fn Kind.of(timber: Timber) -> Kind? {
  claim (result is not none) == timber.has_every_value()
  claim if result is some(kind) { kind.is_of(timber) }

  Kind.packed(
    u32(timber.breadth_mm),
    u32(timber.depth_mm),
    u32(timber.length_mm),
    u32((try timber.bending_mpa).units),
    u32((try timber.shear_mpa).units),
    u32(try timber.stiffness_mpa),
    u32(try timber.density_kg_m3),
  )
}

// The kind means nothing unless every value fits its bits.
pub inline fn Kind.packed(
  breadth: u32,
  depth: u32,
  length: u32,
  bending: u32,
  shear: u32,
  stiffness: u32,
  density: u32,
) -> Kind {
  claim if breadth < 1 << 10 and length < 1 << 17 {
    result.depth() == depth and result.breadth() == breadth and result.length() == length
  } by bits

  claim if bending < 1 << 21 and shear < 1 << 15 and stiffness < 1 << 17 and density < 1 << 11 {
    result.bending() == bending
      and result.shear() == shear
      and result.stiffness() == stiffness
      and result.density() == density
  } by bits

  Kind {
    size: u64(depth) << 27 | u64(breadth) << 17 | u64(length),
    strengths: u64(bending) <<% 43 | u64(shear) << 28 | u64(stiffness) << 11 | u64(density),
  }
}

// Kinds that differ only in length have the same section.
pub fn Kind.section(self) -> (u64, u64) { (@size >> 17, @strengths) }

pub proof fn same_section(a: Kind, b: Kind) {
  require a.section() == b.section()
  claim a.depth() == b.depth() and a.breadth() == b.breadth() and a.strengths == b.strengths
}

// Unlike ==, this takes no branch.
pub inline fn Kind.is_same_as(self, other: Kind) -> Bool {
  claim result == (self == other)

  ((@size ^ other.size) | (@strengths ^ other.strengths)) == 0
}
