import ./enclosing { enclosing_circle }
import ./model { Drawing, with_one_number }

test "after any maps, the circle holds the true one and is barely larger" (
  drawing: Drawing,
  path: [u8; 40],
  far: Bool,
) {
  maps = drawing.map(drawn => drawn.map().moved(if far { Point(1e12, -1e12) } else { Point(0, 0) }))
  enclosing = enclosing_circle(maps) else panic("no circle")
  to_pixels =
    Affine.scaling(1e6 / enclosing.radius).after(Affine.scaling(1.0).moved(-enclosing.center))

  var truth = model.matrix(to_pixels)
  var placement = Placement(ExactAffine(to_pixels).after(onto(enclosing)), 0)
  first_error = placement.error
  for choice in path {
    map = maps[Int(choice) % maps.size]
    truth = model.product(truth, model.matrix(map))
    placement = placement.inner(unit_map(map, enclosing))
    expect model.holds(placement.circle(), model.product(truth, model.onto(enclosing)))
  }

  expect placement.error < 100.0 * first_error
}

// Checks what `Placement.error` promises, which a circle's own margin could hide.
fn expect_error_covers(placement: Placement, truth: model.Matrix) {
  allowed = Circle { center: Point(0, 0), radius: placement.error }
  expect model.holds(allowed, model.difference(model.matrix(placement.map), truth))
}

test "the error covers the rounding of each of a map's numbers" {
  map = with_one_number(each(0..6), 1e6 / 3.0)
  tenth = Affine.scaling(0.1)
  placement = Placement(ExactAffine(tenth).after(ExactAffine(map)), 0)
  expect_error_covers(placement, model.product(model.matrix(tenth), model.matrix(map)))
}

test "an inner map adds enough error even when its products cancel" {
  map = Affine { xx: 1e6 / 3.0, xy: 1e6 / 7.0 }
  inner = Affine { xx: 0.3, yx: -0.7, dx: 0.03, dy: -0.07 }
  placement = Placement.with_error(map, 0.0).inner(inner)
  expect_error_covers(placement, model.product(model.matrix(map), model.matrix(inner)))
}

test "the error covers what trimming drops" {
  tiny = Affine.scaling(F64(1).ldexp(-601))
  enclosing = Circle { center: Point(0, 0), radius: F64.max_value() }
  trimmed = ExactAffine(tiny).after(ExactAffine(tiny)).trimmed(lowest_bit)
  truth =
    model.product(model.matrix(tiny), model.product(model.matrix(tiny), model.onto(enclosing)))
  expect_error_covers(Placement(trimmed.after(onto(enclosing)), 0), truth)
}

test "the circle holds the true one when map after map rounds the same way" {
  // Each map moves the offset by less than half of its last place, so floats lose every move.
  map = Affine { xx: 255.0 / 256.0, yy: 255.0 / 256.0, dx: 1.0 / 256.0 }
  to_pixels = Affine.scaling(F64(1).ldexp(-22)).moved(Point(F64(1).ldexp(24), 0))

  var truth = model.matrix(to_pixels), placement = Placement(ExactAffine(to_pixels), 0)
  for _ in 0..400 {
    truth = model.product(truth, model.matrix(map))
    placement = placement.inner(map)
  }

  expect placement.map.dx == to_pixels.dx
  expect model.holds(placement.circle(), truth)
}

test "trimming stays within its allowance, for the largest shape and the longest ancestry" {
  // Each part drops up to 2^lowest_bit from each of six numbers, which is less than 2^3 times that.
  expect F64(1).ldexp(lowest_bit + 3 + 1025 + 63) < trimming_error
}

test "a circle touches the window if it reaches an edge or a corner, or surrounds it" {
  (x, y, reach) =
    each((-5.0, 4.0, 5.0), (25.0, 4.0, 5.0), (9.0, -2.0, 2.0), (23.0, 14.0, 5.0), (-3.0, -4.0, 5.0))
  center = Point(x, y)
  expect touches(Circle { center, radius: reach }, Point(20, 10))
  expect touches(Circle { center, radius: 1000.0 }, Point(20, 10))
  expect not touches(Circle { center, radius: reach - 1e-9 }, Point(20, 10))
}

expect touches(Circle { center: Point(5, 5), radius: 0.0 }, Point(20, 10))
