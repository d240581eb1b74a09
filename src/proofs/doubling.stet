// Inductions over a room's joists, from the first wall.
part of doubling

proof fn twins_only_grow(trial: Trial, count: Int, more: Int) {
  require count <= more
  claim trial.twins(count) <= trial.twins(more)
  decreases more - count

  if count < more { twins_only_grow(trial, count, more - 1) }
}

proof fn alike_at(trial: Trial, other: Trial, index: Int) {
  require trial.is_like(other), 0 <= index < trial.size_without_twins()
  claim trial.needs_twin(index) == other.needs_twin(index)
  claim beam.carries(trial.room, trial.timber, trial.spacing, trial.duty(index))
    == beam.carries(other.room, other.timber, other.spacing, other.duty(index))

  // They carry the same alone, and so need the same twins.
  costs.same_section_carries(
    trial.room,
    trial.timber,
    other.timber,
    trial.spacing,
    trial.burden(index).duty,
  )
}

proof fn alike_so_far(trial: Trial, other: Trial, count: Int) {
  require trial.is_like(other), 0 <= count <= trial.size_without_twins()
  claim trial.twins(count) == other.twins(count) and trial.edge(count) == other.edge(count)

  if count > 0 {
    alike_so_far(trial, other, count - 1)
    alike_at(trial, other, count - 1)
  }
}

// A joist and its twin start no sooner than those before them end, and not too long after.
proof fn follows_on(trial: Trial, index: Int, joist: Joist) {
  require trial.is_roomy(), 0 <= index < trial.size_without_twins(), trial.has_at(index, joist)

  spec (breadth, twin) = (trial.timber.breadth_mm, joist.twin else joist.mark)
  spec (first, last) = (min(joist.mark, twin), max(joist.mark, twin))
  claim if index == 0 {
    first == 0
  } else {
    0 <= first - trial.edge(index) <= trial.spacing - breadth
  }

  claim trial.edge(index + 1) == last + breadth
  claim index + 1 < trial.size_without_twins() or last + breadth == trial.room.width_mm

  if index > 0 {
    layout.marks_are_spaced(trial.room.width_mm, breadth, trial.spacing, index - 1)
  }
}
