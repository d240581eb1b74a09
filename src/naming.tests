import ./samples { c24 }

fn names_of(timbers: [Timber]) -> List<Text> {
  names = long_names(timbers)
  timbers.map(timber => names.get(timber) else "")
}

test "the strengths have no needless zeros or points" {
  other = Timber {
    ..c24(),
    bending_mpa: 100,
    shear_mpa: 0.05,
    stiffness_mpa: 10,
    density_kg_m3: 500,
  }

  expect names_of([Timber { ..c24(), bending_mpa: 20.50 }, other])
    == ["50x200 C24 (20.5/4/11000/420)", "50x200 C24 (100/0.05/10/500)"]
}

test "every timber of the size and grade gets its strengths, whatever its length" {
  short = Timber { ..c24(), length_mm: 3600 }
  expect names_of([c24(), short, Timber { ..c24(), length_mm: 6000, density_kg_m3: 421 }])
    == ["50x200 C24 (24/4/11000/420)", "50x200 C24 (24/4/11000/420)", "50x200 C24 (24/4/11000/421)"]
}

test "timbers of another size or grade keep their names" {
  weak = Timber { ..c24(), bending_mpa: 16 }
  other = each(Timber { ..weak, breadth_mm: 45 }, Timber { ..weak, grade: "c24" })
  expect names_of([c24(), other]) == ["", ""]
}

test "a grade that reads as another's long name gets its own strengths too" {
  weak = Timber { ..c24(), bending_mpa: 16 }
  expect names_of([c24(), weak, Timber { ..weak, grade: "C24 (24/4/11000/420)" }])[2]
    == "50x200 C24 (24/4/11000/420) (16/4/11000/420)"
}
