// What a framing costs, and why the search's short cuts can't miss a cheaper one. It's only for
// claims.
import ./beam { Duty }
import ./cutting { Kerf }
import ./doubling { Trial }
import ./framing { Framing }
import ./layout
import ./rooms { Room }
import ./stock { Timber }
import ./units { Spacing }

// The fewest groups of this size that have room for so many.
pub spec fn groups(count: Int, size: Int) -> Int {
  require count >= 0, size >= 1
  claim (result - 1) * size < count <= result * size and result >= 0

  (count + size - 1) / size
}

// A joist's length and one saw cut.
pub spec fn pitch(room: Room, kerf: Kerf) -> Int { room.span_mm + 2 * room.bearing_mm + kerf }

// There's one more joist than there are gaps, and then the twins.
pub spec fn joists(room: Room, timber: Timber, spacing: Spacing) -> Int {
  require layout.has_room(room.width_mm, timber.breadth_mm, spacing)

  trial = Trial { room, timber, spacing }
  groups(room.width_mm - timber.breadth_mm, spacing) + 1 + trial.twins(trial.size_without_twins())
}

// The reach is a board's length and one saw cut.
pub spec fn of_joists(count: Int, pitch: Int, reach: Int, price: Int) -> Int {
  require count >= 0, 1 <= pitch <= reach

  price * groups(count, reach / pitch)
}

// Framing the room with this timber costs at least `least` hundredths, at any of the spacings where
// it suits.
pub spec fn at_least(
  least: Int,
  room: Room,
  timber: Timber,
  spacings: [Spacing],
  kerf: Kerf,
) -> Bool {
  every spacing in spacings {
    if framing.suits(room, timber, spacing) {
      least <= of_joists(
        joists(room, timber, spacing),
        pitch(room, kerf),
        timber.length_mm + kerf,
        timber.price.units,
      )
    }
  }
}

// So `at_least` is about the very cost that a plan shows.
pub proof fn is_the_takeoffs(framed: Framing) {
  spec (room, timber, kerf) = (framed.room, framed.timber, framed.kerf)
  claim timber.length_mm + kerf >= pitch(room, kerf)
  claim framed.takeoff.cost.units == of_joists(
    joists(room, timber, framed.spacing),
    pitch(room, kerf),
    timber.length_mm + kerf,
    timber.price.units,
  )

  takeoff = framed.takeoff
  is_the_total(framed.trial())
  prove takeoff.per_board == (timber.length_mm + kerf) / pitch(room, kerf)
  only_groups(takeoff.boards, takeoff.joists, takeoff.per_board)
}

pub proof fn is_the_total(trial: Trial) {
  claim joists(trial.room, trial.timber, trial.spacing) == trial.total()
    and 2 <= trial.total() <= 200_000
}

pub proof fn only_groups(found: Int, count: Int, size: Int) {
  require count >= 0, size >= 1, (found - 1) * size < count <= found * size
  claim found == groups(count, size)
}

// More than any framing costs, so it's only a least cost where nothing suits.
pub const beyond = 4_000_000_000_000_000

pub proof fn nothing_suits(room: Room, timber: Timber, spacings: [Spacing], kerf: Kerf) {
  require at_least(beyond, room, timber, spacings, kerf)
  claim every spacing in spacings { not framing.suits(room, timber, spacing) }
}

pub proof fn fewer_groups(count: Int, size: Int, more: Int, smaller: Int) {
  require 0 <= count <= more, 1 <= smaller <= size
  claim groups(count, size) <= groups(more, smaller)
}

// Fewer joists, a longer board and a lower price never cost more.
pub proof fn no_dearer(
  count: Int,
  more: Int,
  pitch: Int,
  reach: Int,
  shorter: Int,
  price: Int,
  higher: Int,
) {
  require 0 <= count <= more, 1 <= pitch <= shorter <= reach, 0 <= price <= higher
  claim of_joists(count, pitch, reach, price) <= of_joists(more, pitch, shorter, higher)

  fewer_groups(count, reach / pitch, more, shorter / pitch)
}

pub proof fn same_section_carries(
  room: Room,
  timber: Timber,
  other: Timber,
  spacing: Spacing,
  duty: Duty,
) {
  require timber.has_section_of(other)
  claim beam.carries(room, timber, spacing, duty) == beam.carries(room, other, spacing, duty)
}

pub proof fn longer_suits(room: Room, longer: Timber, timber: Timber, spacing: Spacing) {
  require longer.has_section_of(timber), longer.length_mm >= timber.length_mm
  require framing.suits(room, timber, spacing)
  claim framing.suits(room, longer, spacing)
  claim joists(room, longer, spacing) == joists(room, timber, spacing)

  doubling.section_decides(Trial { room, timber: longer, spacing }, Trial { room, timber, spacing })
}

// A line can be dropped if another serves for it.
pub proof fn served_is_no_cheaper(
  least: Int,
  room: Room,
  kept: Timber,
  dropped: Timber,
  spacings: [Spacing],
  kerf: Kerf,
) {
  require kept.serves_for(dropped), at_least(least, room, kept, spacings, kerf)
  claim at_least(least, room, dropped, spacings, kerf)

  prove every spacing in spacings {
    if framing.suits(room, dropped, spacing) {
      least <= of_joists(
        joists(room, dropped, spacing),
        pitch(room, kerf),
        dropped.length_mm + kerf,
        dropped.price.units,
      )
    }
  } by {
    if framing.suits(room, dropped, spacing) {
      longer_suits(room, kept, dropped, spacing)
      count = joists(room, kept, spacing)
      no_dearer(
        count,
        count,
        pitch(room, kerf),
        kept.length_mm + kerf,
        dropped.length_mm + kerf,
        kept.price.units,
        dropped.price.units,
      )
    }
  }
}

// Even with no offcuts, the boards have to be as long as the joists.
pub proof fn boards_are_long_enough(count: Int, pitch: Int, reach: Int) {
  require count >= 0, 1 <= pitch <= reach
  claim count * pitch <= groups(count, reach / pitch) * reach
  claim groups(count, reach / pitch) <= count
}

// If a board gives at most `most` joists of the shortest kind, it gives no more of any other.
pub proof fn gives_no_more(reach: Int, most: Int, least_pitch: Int, pitch: Int) {
  require reach >= 0, most >= 0, 1 <= least_pitch <= pitch, reach < (most + 1) * least_pitch
  claim reach / pitch <= most
}
