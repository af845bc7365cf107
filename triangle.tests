import ./geometry { Circle }
import ./model

const unit = Triangle(Point(0, 0), Point(1, 0), Point(0, 1))

fn triangle(coordinates: [i8; 6]) -> Triangle {
  n = coordinates.map(coordinate => F64(coordinate))
  Triangle(Point(n[0], n[1]), Point(n[2], n[3]), Point(n[4], n[5]))
}

// Its corners are far from the origin, and use all of a float's digits.
fn far_triangle(coordinates: [i16; 6]) -> Triangle {
  n = coordinates.map(coordinate => 1e6 + F64(coordinate) / 7.0)
  Triangle(Point(n[0], n[1]), Point(n[2], n[3]), Point(n[4], n[5]))
}

test "each corner goes where it was placed, unless the base is flat" (from: [i8; 6], to: [i8; 6]) {
  base = triangle(from)
  placed = triangle(to)
  u = base.b - base.a
  v = base.c - base.a
  if u.x * v.y == u.y * v.x {
    expect base.map_to(placed) fails :flat_base
    return
  }

  map = base.map_to(placed)
  for (corner, target) in [(base.a, placed.a), (base.b, placed.b), (base.c, placed.c)] {
    expect (map.apply(corner) - target).length() < 1e-8
  }
}

test "a corner is off by no more than rounding the map's numbers explains" (
  from: [i16; 6],
  to: [i16; 6],
) {
  base = far_triangle(from)
  placed = far_triangle(to)
  map = base.map_to(placed) catch :flat_base { return }
  for (corner, target) in [(base.a, placed.a), (base.b, placed.b), (base.c, placed.c)] {
    terms = [
      map.xx * corner.x,
      map.xy * corner.y,
      map.dx,
      map.yx * corner.x,
      map.yy * corner.y,
      map.dy,
    ]
    allowed = Circle { center: target, radius: terms.sum(term => term.abs()) * F64.epsilon() / 2.0 }
    at_corner = model.matrix(Affine { dx: corner.x, dy: corner.y })
    expect model.holds(allowed, model.product(model.matrix(map), at_corner))
  }
}

test "a placed triangle may be mirrored or flat" {
  mirrored = Triangle(Point(1, 0), Point(0.5, 0), Point(1, 0.5))
  expect unit.map_to(mirrored) == Affine { xx: -0.5, yy: 0.5, dx: 1.0 }
  expect unit.map_to(Triangle(Point(0, 0), Point(0, 0), Point(0, 0.25))) == Affine { yy: 0.25 }
}

test "a base that's thin, tiny or huge is fitted exactly" {
  base = each(
    Triangle(Point(0, 0), Point(1e8 + 1.0, 1e8), Point(1e8, 1e8 - 1.0)),
    Triangle(Point(0, 0), Point(1e-300, 0), Point(0, 1e-300)),
    Triangle(Point(-1e308, 0), Point(1e308, 0), Point(0, 1e308)),
  )
  expect base.map_to(Triangle(base.a / 2, base.b / 2, base.c / 2)) == Affine.scaling(0.5)
}

test "a corner or a map that floats can't hold is refused" {
  bad = Point(0, each(F64.nan(), F64.infinity()))
  broken =
    each(Triangle { ..unit, a: bad }, Triangle { ..unit, b: bad }, Triangle { ..unit, c: bad })
  expect unit.map_to(broken) fails :corner_not_finite
  expect broken.map_to(unit) fails :corner_not_finite
  expect Triangle { ..unit, b: Point(5e-324, 0) }.map_to(unit) fails :map_too_large
}
