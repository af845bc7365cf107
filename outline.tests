import ./enclosing { enclosing_circle }
import ./model { Drawing, unit_circle }
import ./placement
import ./shape { Part, Shape }

// Returns the dot product of a direction with where a map takes the origin.
fn exact_reach(map: model.Matrix, direction: Point) -> model.Fraction {
  model.product(model.matrix(Affine { xx: direction.x, xy: direction.y }), map).rows[0][2]
}

fn unit_maps_of(maps: [Affine]) -> List<Affine> {
  enclosing = enclosing_circle(maps) else panic("no circle")
  maps.map(map => placement.unit_map(map, enclosing))
}

test "no point of a shape reaches past its outline" (drawing: Drawing, x: i8, y: i8) {
  maps = unit_maps_of(drawing.map(drawn => drawn.map()))
  direction = Point(F64(x), F64(y))

  // Going into the copy that reaches furthest, each time, leads to the shape's very edge. After 100
  // copies, the copy's center is within 1e-22 of the shape.
  outline = Outline(maps, unit_circle)
  var map = model.matrix(Affine.scaling(1.0)), facing_now = direction
  for _ in 0..100 {
    inner =
      maps.max_by(inner => outline.reach_of_copies([inner], facing_now)) else panic("no parts")
    map = model.product(map, model.matrix(inner))
    facing_now = inner.pulled_back(facing_now)
    if facing_now.length() > 0.0 { facing_now = facing_now / facing_now.length() }
  }

  expect not model.is_less(model.fraction(outline.reach(direction)), exact_reach(map, direction))
}

test "a square's outline is the square, give or take rounding" {
  scale = each(0.5, 0.75, 0.875)
  corners = [Point(-0.5, -0.5), Point(0.5, -0.5), Point(-0.5, 0.5), Point(0.5, 0.5)]
  outline = Outline(corners.map(corner => Affine.scaling(scale, toward: corner)), unit_circle)
  for x in -20..=20 {
    for y in -20..=20 {
      truth = F64(x.abs() + y.abs()) / 2.0
      expect truth <= outline.reach(Point(F64(x), F64(y))) <= truth * (1.0 + 1e-12)
    }
  }
}

test "an outline holds a restricted shape, and keeps within its snug circle" {
  // The shape is the line from (0, 0) to (1, 0), and one copy of it that ends at (2.875, 1).
  followed_by: List<Text> = ["a", "b"]
  shape = Shape([
    Part { name: "a", map: Affine.scaling(0.5), followed_by },
    Part { name: "b", map: Affine.scaling(0.5, toward: Point(1, 0)), followed_by },
    Part { name: "c", map: Affine.scaling(0.875).moved(Point(2, 1)), followed_by },
  ])

  outline = Outline(shape.unit_maps, shape.unit_bounds())
  direction = Point(F64(each(-9..=9)), F64(each(-9..=9)))
  reach = outline.reach(direction) * shape.enclosing.radius + direction.dot(shape.enclosing.center)
  for end in [Point(0, 0), Point(1, 0), Point(2, 1), Point(2.875, 1)] {
    expect direction.dot(end) <= reach
  }

  expect reach
    <= direction.dot(shape.bounds.center) + direction.length() * shape.bounds.radius * 1.01
}
