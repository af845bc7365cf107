import ./model { Drawing }

test "after any steps, the circle holds the true one and is barely larger" (
  drawing: Drawing,
  path: [u8; 40],
  far: Bool,
) {
  maps = drawing.map(drawn => drawn.map().moved(if far { Point(1e12, -1e12) } else { Point(0, 0) }))
  enclosing = bounds.enclosing_circle(maps) else panic("no circle")
  to_pixels =
    Affine.scaling(1e6 / enclosing.radius).after(Affine.scaling(1.0).moved(-enclosing.center))

  var truth = model.matrix(to_pixels)
  var placement = Placement(ExactAffine(to_pixels).after(onto(enclosing)), 0)
  first_error = placement.error
  for choice in path {
    map = maps[Int(choice) % maps.size]
    truth = model.product(truth, model.matrix(map))
    placement = placement.inner(step(map, enclosing))
    expect model.holds(placement.circle(), model.product(truth, model.onto(enclosing)))
  }

  expect placement.error < 100.0 * first_error
}

test "a circle touches the window if it reaches an edge or a corner, or surrounds it" {
  (x, y, reach) =
    each((-5.0, 4.0, 5.0), (25.0, 4.0, 5.0), (9.0, -2.0, 2.0), (23.0, 14.0, 5.0), (-3.0, -4.0, 5.0))
  center = Point(x, y)
  expect touches(Circle { center, radius: reach }, Point(20, 10))
  expect touches(Circle { center, radius: 1000.0 }, Point(20, 10))
  expect not touches(Circle { center, radius: reach - 1e-9 }, Point(20, 10))
}

expect touches(Circle { center: Point(5, 5), radius: 0.0 }, Point(20, 10))
