expect marks(1245, 45, 400) == [0, 400, 800, 1200]
expect marks(1400, 45, 400) == [0, 400, 800, 1200, 1355]
expect marks(90, 45, 400) == [0, 45]
expect not has_room(89, 45, 400) and not has_room(3000, 45, 89)

test "one millimeter more takes another joist, which doesn't run into the last" {
  expect marks(1246, 45, 400) == [0, 400, 800, 1000, 1201]
  expect marks(1289, 45, 400) == [0, 400, 800, 1022, 1244]
  expect marks(1290, 45, 400) == [0, 400, 800, 1200, 1245]
}

test "every small room is covered, and one joist fewer wouldn't do" {
  for breadth in 1..=5 {
    for spacing in 2 * breadth..=16 {
      for width in 2 * breadth..=50 {
        placed = marks(width, breadth, spacing)
        expect placed[0] == 0 and placed.last() == width - breadth
        for i in 1..placed.size { expect breadth <= placed[i] - placed[i - 1] <= spacing }
        expect (placed.size - 2) * spacing < width - breadth
      }
    }
  }
}

test "each mark is rounded by itself, a half goes down, and the walls' joists stay" {
  expect rounded([0, 405, 810, 1215, 1617], 10) == [0, 400, 810, 1210, 1617]
  expect rounded([0, 406, 812, 1218, 1617], 10) == [0, 410, 810, 1220, 1617]
  expect rounded([0, 412, 813, 1201], 25) == [0, 400, 825, 1201]
  expect rounded([0, 361, 722, 1001], 1) == [0, 361, 722, 1001]
  expect rounded([0, 533], 50) == [0, 533]
}
