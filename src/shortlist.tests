import random
import sim
import tasks
import ./samples { c24, likely_timber }

fn is_same_kind(a: Timber, b: Timber) -> Bool {
  Timber { ..a, grade: b.grade, price: b.price } == b
}

fn plain_shortlist(timbers: [Timber]) -> List<Timber> {
  var kept = List<Timber>()
  for line, timber in timbers {
    is_beaten = timbers[..line].any(it => is_same_kind(it, timber) and it.price <= timber.price)
      or timbers[line..].any(it => is_same_kind(it, timber) and it.price < timber.price)
    if timber.has_every_value() and not is_beaten { kept.push(timber) }
  }

  kept
}

fn expect_list_of(list: Shortlist, timbers: [Timber]) {
  places = List<Size>.filled_by(list.entries.size, place => place)
  expect places.sorted_by(it => list.entries[it].line).map(it => list.timber(it))
    == plain_shortlist(timbers)
  expect list.left_out.values().sum() == timbers.count(it => not it.has_every_value())
}

test "keeps any timber as it was" (timbers: List<Timber>) {
  expect_list_of(Shortlist.of(timbers), timbers)
}

test "keeps the greatest of every value" {
  most = Timber {
    grade: "Any",
    breadth_mm: 1000,
    depth_mm: 2000,
    length_mm: 100_000,
    price: 100_000_000,
    bending_mpa: 200,
    shear_mpa: 200,
    stiffness_mpa: 100_000,
    density_kg_m3: 2000,
  }

  expect_list_of(Shortlist.of([most]), [most])
}

test "keeps the cheapest of a kind with its own grade, in whatever order parts are merged" (
  count: u8,
) {
  timbers = List.filled_by(count, _ => Timber {
    ..if Sim.below(2) == 0 { c24() } else { likely_timber() },
    grade: sim.one_of(["A", "Seven 7", "Eight 88", "Épicéa séché"]),
    length_mm: 4000 + Sim.below(8),
    price: Hundredths.units(Sim.below(4)),
  })

  cut = Sim.below(timbers.size + 1)
  var list = Shortlist.new()
  list.add_all(timbers[cut..], cut)
  list.merge(Shortlist.of(timbers[..cut]))
  expect_list_of(list, timbers)
  list.keep_depth(195)
  expect_list_of(list, timbers.filter(it => it.depth_mm == 195))
}

// Whatever the hash is, anyone can try kinds until they have many that land in one part of the
// table.
fn crowded_timbers(count: Int, part: Int) -> List<Timber> {
  var rng = random.new(1), timbers = List<Timber>(), timber = c24()
  while timbers.size < count {
    timber.length_mm = 1 + rng.below(100_000)
    timber.stiffness_mpa = 1 + rng.below(100_000)
    if Kind.of(timber) is some(kind) and home(kind, 16) == part { timbers.push(timber) }
  }

  timbers
}

test "kinds that were chosen to crowd together are added, merged and filtered in good time" {
  timbers = crowded_timbers(20_000, each(0, 15))
  kinds = tasks.isolated(limits: tasks.Limits { cpu: :total(1s) }, () => {
    var list = Shortlist.of(timbers)
    list.merge(Shortlist.of(timbers))
    list.keep_depth(200)
    list.entries.size
  })

  expect kinds == Set.of(timbers).size
}
