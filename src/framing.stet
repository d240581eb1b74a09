// One way to frame a room: a line of the supplier's list, at one spacing.
must only panic explicitly

import ./beam { Duty }
import ./cutting { Kerf }
import ./doubling { Joist, Trial }
import ./layout { Step }
import ./rooms { Room }
import ./stock { Timber }
import ./units { Hundredths, Spacing }

pub table Refusal | text: Str {
  missing_value   | "value missing"
  too_short       | "board too short"
  too_deep        | "too deep"
  gap_too_wide    | "gap too wide"
  too_crowded     | "too crowded"
  over_limit      | "over a limit"
}

// The timber passes every limit of the room at this spacing, and can be cut and laid out there.
pub spec fn suits(room: Room, timber: Timber, spacing: Spacing) -> Bool {
  timber.length_mm >= room.span_mm + 2 * room.bearing_mm
    and timber.depth_mm <= (room.max_depth_mm else timber.depth_mm)
    and 2 * timber.breadth_mm <= spacing <= room.max_gap_mm
    and 2 * timber.breadth_mm <= room.width_mm
    and Trial { room, timber, spacing }.stands()
}

// The plain version of the whole test. It returns none if the combination passes.
pub fn refusal(room: Room, timber: Timber, spacing: Spacing) -> Refusal? {
  claim (result is none) == suits(room, timber, spacing)

  if not timber.has_every_value() { return :missing_value }
  if misfit(room, timber, spacing) is some(reason) { return reason }
  if room.loads.is_empty() {
    proof doubling.without_loads(Trial { room, timber, spacing })
    return if beam.passes(room, timber, spacing) { none } else { :over_limit }
  }

  trial = Trial { room, timber, spacing }
  joists = trial.joists() else return :too_crowded
  prove joists.all(joist => joist.passes) == trial.holds()
  if joists.all(joist => joist.passes) { none } else { :over_limit }
}

// Says why a combination can't be built, whatever its strength.
pub fn misfit(room: Room, timber: Timber, spacing: Spacing) -> Refusal? {
  if timber.length_mm < room.cut_length() { return :too_short }
  if room.max_depth_mm is some(most) and timber.depth_mm > most { return :too_deep }
  if spacing > room.max_gap_mm { return :gap_too_wide }
  if not layout.has_room(room.width_mm, timber.breadth_mm, spacing) { return :too_crowded }
  none
}

// What to cut and buy for one room. Twins count as joists.
pub data Takeoff { joists: Count, per_board: Count, boards: Count, cost: Cost }

pub type Count = Int where 1 <= it <= 200_000
pub type Cost = Hundredths where 0 <= it <= 20_000_000_000_000

pub fn takeoff(room: Room, timber: Timber, spacing: Spacing, kerf: Kerf) -> Takeoff {
  require misfit(room, timber, spacing) is none

  trial = Trial { room, timber, spacing }
  joists = trial.size_without_twins() + trial.count_twins()
  per_board = cutting.joists_per_board(timber.length_mm, room.cut_length(), kerf)
  boards = cutting.boards_needed(joists, per_board)
  Takeoff { joists, per_board, boards, cost: timber.price * boards }
}

// A combination that may be proposed. Only this module can make one.
pub type Framing {
  pub readonly room: read Room,
  pub readonly timber: read Timber,
  pub readonly spacing: Spacing,
  pub readonly kerf: Kerf,
  pub readonly takeoff: Takeoff,
}
  claim @timber.has_every_value()
  claim if @room.max_depth_mm is some(most) { @timber.depth_mm <= most }
  claim @spacing <= @room.max_gap_mm
  claim layout.has_room(@room.width_mm, @timber.breadth_mm, @spacing)
  claim Trial { room: @room, timber: @timber, spacing: @spacing }.stands()
  claim @takeoff.joists == Trial { room: @room, timber: @timber, spacing: @spacing }.total()

  // The boards are enough, and the joists cut from one of them fit in it.
  claim @takeoff.boards * @takeoff.per_board >= @takeoff.joists
  claim @takeoff.per_board * (@room.span_mm + 2 * @room.bearing_mm + @kerf) - @kerf
    <= @timber.length_mm

  // No board is bought for nothing, and each is paid for at its price.
  claim (@takeoff.per_board + 1) * (@room.span_mm + 2 * @room.bearing_mm + @kerf) - @kerf
    > @timber.length_mm
  claim (@takeoff.boards - 1) * @takeoff.per_board < @takeoff.joists
  claim @takeoff.cost.units == @timber.price.units * @takeoff.boards

pub fn Framing.of(room: Room, timber: Timber, spacing: Spacing, kerf: Kerf) -> Framing? {
  claim never panics
  claim (result is not none) == suits(room, timber, spacing)
  claim if result is some(made) {
    made.room == room and made.timber == timber and made.spacing == spacing and made.kerf == kerf
  }

  if refusal(room, timber, spacing) is not none { return none }
  Framing { room, timber, spacing, kerf, takeoff: takeoff(room, timber, spacing, kerf) }
}

pub fn Framing.trial(self) -> Trial { Trial { room: @room, timber: @timber, spacing: @spacing } }

pub fn Framing.joists(self) -> List<Joist> {
  claim never panics
  claim @trial().has_all(result)

  // A joist has a twin only if it takes a part and fails alone, and only then is it checked as a
  // pair.
  claim every joist in result {
    alone = Duty { ..joist.duty, plies: 1 }
    if joist.twin is none {
      joist.duty == alone
    } else {
      joist.newtons > 0 and not beam.carries(@room, @timber, @spacing, alone)
    }
  }

  // Each joist or pair passes with its parts, at the spacing and at any closer gap.
  claim every joist in result {
    every gap in 1..=@spacing { beam.carries(@room, @timber, gap, joist.duty) }
  }

  joists = @trial().joists() else panic("a framing has room for its twins")
  prove every joist in joists {
    every gap in 1..=@spacing { beam.carries(@room, @timber, gap, joist.duty) }
  } by {
    beam.closer_is_safe(@room, @timber, @spacing, gap, joist.duty)
  }

  joists
}

pub fn Framing.marks(self) -> List<Int> {
  claim result.size == @takeoff.joists and result.size >= 2
  claim result[0] == 0 and result[result.size - 1] + @timber.breadth_mm == @room.width_mm
  claim every i in 1..result.size {
    @timber.breadth_mm <= result[i] - result[i - 1] <= @room.max_gap_mm
  }

  // The joist is strong and stiff enough for each gap as it's really laid out.
  claim if @room.loads.is_empty() {
    every i in 1..result.size {
      beam.carries(@room, @timber, result[i] - result[i - 1], beam.bare)
    }
  }

  if not @room.loads.is_empty() { return @trial().marks(@joists()) }
  proof doubling.without_loads(@trial())
  placed = layout.marks(@room.width_mm, @timber.breadth_mm, @spacing)
  prove every i in 1..placed.size {
    beam.carries(@room, @timber, placed[i] - placed[i - 1], beam.bare)
  } by {
    beam.closer_is_safe(@room, @timber, @spacing, placed[i] - placed[i - 1], beam.bare)
  }

  placed
}

// The marks to build to. A room keeps its exact ones if it has loads, whose parts were worked out
// from them, or if round ones would break a limit.
pub fn Framing.rounded_marks(self, step: Step) -> List<Int> {
  claim if @room.loads.is_empty() and @is_safe_at(layout.rounded(@marks(), step)) {
    result == layout.rounded(@marks(), step)
  } else {
    result == @marks()
  }

  // Every joist still has a mark, which is within half a step of its exact one.
  claim result.size == @takeoff.joists
  claim every i in 0..result.size { -step <= 2 * (result[i] - @marks()[i]) < step }

  // Whatever the step, the floor is safe as it's built.
  claim result[0] == 0 and result[result.size - 1] + @timber.breadth_mm == @room.width_mm
  claim every i in 1..result.size {
    @timber.breadth_mm <= result[i] - result[i - 1] <= @room.max_gap_mm
  }

  claim if @room.loads.is_empty() { @is_safe_at(result) }

  exact = @marks()
  if step == 1 or not @room.loads.is_empty() { return exact }
  rounded = layout.rounded(exact, step)
  if @allows_gaps(rounded) { rounded } else { exact }
}

// Whether joists that carry only the floor may be fixed at these marks.
pub spec fn Framing.is_safe_at(self, marks: [Int]) -> Bool {
  every i in 1..marks.size {
    gap = marks[i] - marks[i - 1]
    @timber.breadth_mm <= gap <= @room.max_gap_mm and beam.carries(@room, @timber, gap, beam.bare)
  }
}

fn Framing.allows_gaps(self, marks: [Int]) -> Bool {
  proved require @room.loads.is_empty() and every at in marks { Size.of(at) is not none }
  claim result == @is_safe_at(marks)

  var widest: Spacing = @spacing
  for i in 1..marks.size {
    invariant every j in 1..i {
      @timber.breadth_mm <= marks[j] - marks[j - 1] <= min(widest, @room.max_gap_mm)
    }

    invariant widest == @spacing or any j in 1..i { marks[j] - marks[j - 1] == widest }

    gap = marks[i] - marks[i - 1]
    if gap < @timber.breadth_mm or gap > @room.max_gap_mm { return false }
    widest = max(widest, gap)
  }

  // The joist passes at the spacing, and the widest gap settles the closer ones.
  proof doubling.without_loads(@trial())
  prove every i in 1..marks.size {
    not beam.carries(@room, @timber, widest, beam.bare)
      or beam.carries(@room, @timber, marks[i] - marks[i - 1], beam.bare)
  } by {
    if beam.carries(@room, @timber, widest, beam.bare) {
      beam.closer_is_safe(@room, @timber, widest, marks[i] - marks[i - 1], beam.bare)
    }
  }

  beam.passes(@room, @timber, widest)
}
