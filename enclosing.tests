import ./model { Drawing }
import ./tests/shapes { fern_maps }

fn expect_enclosed(maps: [Affine]) {
  circle = enclosing_circle(maps) else panic("no circle")
  for map in maps {
    expect model.holds(circle, model.product(model.matrix(map), model.onto(circle)))
  }
}

test "each map takes the circle into itself, in exact arithmetic" (drawing: Drawing) {
  expect_enclosed(drawing.map(drawn => drawn.map()))
}

test "each map takes the circle into itself at any size and distance, even if it barely shrinks" {
  size = each(0.0, 1e-320, 1e-100, 1.0, 1e200)
  corner = Point(1, -1) * each(0.0, 1e15, 1e250)
  expect_enclosed([
    Affine.scaling(0.3, toward: corner),
    Affine.scaling(each(0.7, 1.0 - 1e-14), toward: corner + Point(size, size)),
  ])
}

test "the circle holds parts that are single points, whose stretch leaves no margin" (
  corners: [(i16, i16); 3],
) {
  expect_enclosed(corners.map(((x, y)) => Affine { dx: F64(x) / 7.0, dy: F64(y) / 7.0 }))
}

test "the circle is close to the smallest" {
  corners = [Point(0, 0), Point(8, 0), Point(0, 6)]
  gasket = enclosing_circle(corners.map(corner => Affine.scaling(0.5, toward: corner)))
  expect gasket is some(circle) and 5.0 <= circle.radius < 5.000001

  // The fern is 10.3 from its root to its tip.
  expect enclosing_circle(fern_maps) is some(fern) and 5.15 < fern.radius < 5.5
}

test "a shape that's enlarged as far as floats go has its circle enlarged" (drawing: Drawing) {
  maps = drawing.map(drawn => drawn.map())
  small = enclosing_circle(maps) else panic("no circle")

  // This brings the largest number of the maps and the circle to just under 2^1024.
  offsets = maps.flat_map(map => [map.dx, map.dy])
  numbers = offsets + [small.center.x, small.center.y, small.radius, 0.1]
  largest = numbers.map(number => number.abs()).max() else panic("it isn't empty")
  power = 1024 - (largest * 1.001).frexp().1
  enlarged = maps.map(map => Affine { ..map, dx: map.dx.ldexp(power), dy: map.dy.ldexp(power) })

  expect enclosing_circle(enlarged) is some(large)
    and large.radius.ldexp(-power).is_near(small.radius, 1e-9)
  expect_enclosed(enlarged)
}

test "a shape that's too large for floats has no circle" {
  expect enclosing_circle([Affine { xx: 0.9, dx: 1e308 }]) is none
  expect enclosing_circle([Affine {}, Affine { xx: 0.999, dx: 1e308 }]) is none
}
