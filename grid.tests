test "a sample is counted in the pixel that holds it" {
  var grid = Grid(3, 2)
  for sample in [Point(0, 0), Point(0.999, 0.999), Point(1, 0.5), Point(2.999, 1.999)] {
    grid.record(sample)
  }

  expect grid.counts == [2, 1, 0, 0, 0, 1]
  expect grid.count_at(1, 0) == 1 and grid.count_at(0, 1) == 0 and grid.count_at(2, 1) == 1
  expect grid.outside == 0 and grid.recorded == 4
}

test "a sample just past an edge, or with no position, is outside" {
  var grid = Grid(3, 2)
  grid.record(
    each(Point(-1e-300, 0), Point(0, -0.5), Point(3, 0), Point(0, 2), Point(F64.nan(), 0))
  )
  expect grid.counts.sum() == 0 and grid.outside == 1 and grid.recorded == 1
}
