// Judges the circle around a shape by exact arithmetic, and by a plain search for its points.

import fractal { Affine, Part, Point, Shape }
import ../internals { enclosing }
import ../model { Matrix }
import ./shapes { fern, maple }
import ./sketches { Sketches, sketched }

// Splits each allowed copy until its copy of the enclosing circle is inside the shape's circle. A
// point that's outside would be split forever.
fn expect_inside(shape: Shape) {
  if shape.bounds == enclosing(shape) { return }  // tests/pieces.tests checks that one.

  var pending: List<(Matrix, List<Text>?, Int)> = [(model.matrix(Affine.scaling(1.0)), none, 0)]
  while pending.pop() is some((map, allowed, depth)) {
    if model.holds(shape.bounds, model.product(map, model.onto(enclosing(shape)))) { continue }
    expect depth < 200
    for part in shape.parts {
      if allowed is some(names) and not names.has(part.name) { continue }
      pending.push((model.product(map, model.matrix(part.map)), part.followed_by, depth + 1))
    }
  }
}

// Returns the outermost of the points that ancestries of `depth` names make of one point.
fn outer_points(shape: Shape, depth: Int) -> List<Point> {
  var in_part: List<List<Point>> = shape.parts.map(_ => [shape.bounds.center])
  for _ in 0..depth {
    in_part = shape.parts.map(part => {
      var points = List<Point>()
      for i, next in shape.parts {
        if part.followed_by is some(names) and not names.has(next.name) { continue }
        points.extend(in_part[i])
      }

      convex_hull(points).map(point => part.map.apply(point))
    })
  }

  convex_hull(in_part.flat_map(points => points))
}

fn convex_hull(points: [Point]) -> List<Point> {
  sorted = points.sorted_by(point => (point.x, point.y))
  left_turns(sorted) + left_turns(sorted.reversed())
}

fn left_turns(points: [Point]) -> List<Point> {
  var kept = List<Point>()
  for c in points {
    while kept.last_items(2) is [a, b] and (b.x - a.x) * (c.y - a.y) <= (b.y - a.y) * (c.x - a.x) {
      _ = kept.pop()
    }

    kept.push(c)
  }

  kept
}

// No circle around some points has a radius below the standard deviation of any list of them.
// Listing the one that's furthest from the mean, again and again, gets close to the smallest.
fn least_radius(points: [Point]) -> F64 {
  var listed: List<Point> = [points[0]], mean = points[0]
  for _ in 0..1000 {
    point = points.max_by(point => (point - mean).length()) else panic("it isn't empty")
    listed.push(point)
    mean += (point - mean) / F64(listed.size)
  }

  (listed.sum(point => (point - mean).length().powi(2)) / F64(listed.size)).sqrt()
}

// `depth` names have to shrink the shape to a millionth of its size.
fn expect_snug(shape: Shape, depth: Int) {
  Point { x, y } = shape.bounds.center
  radius = shape.bounds.radius
  points = outer_points(shape, depth)

  // This allows for the model's own rounding, and so for shapes that are too small to measure.
  error = 1e-14 * (x.abs() + y.abs()) + 1e-149
  expect radius <= enclosing(shape).radius
  expect points.all(point => (point - Point(x, y)).length() <= radius * 1.000001 + error)
  expect radius <= 1.02 * least_radius(points) + error
}

test "no point of a shape is outside its circle, in exact arithmetic" (sketches: Sketches) {
  expect_inside(sketched(sketches))
}

test "a shape's circle is within 2% of the smallest" (sketches: Sketches) {
  expect_snug(sketched(sketches), depth: 30)
}

test "the fern's and the maple leaf's circles hold them, and are within 2% of the smallest" {
  shape = each(fern(), maple())
  expect_inside(shape)
  expect_snug(shape, depth: 90)
}

test "a shape's circle is snug for parts that barely shrink, and turn or overlap" {
  set_time_limit(120s)
  slow = Affine.scaling(0.98).turned(each(0.0, 7.0, 90.0, 137.5))
  other = each(Affine.scaling(0.2), Affine.scaling(0.98).turned(-45), Affine { xy: 0.98, yx: -0.3 })
  followed_by: List<Text> = each(["a", "b"], ["a"])
  shape = Shape([
    Part { name: "a", map: slow },
    Part { name: "b", map: other.moved(Point(1, 0)), followed_by },
  ])
  expect_snug(shape, depth: 700)
}

test "weights make no difference to the circle" (sketches: Sketches, powers: [i8; 3]) {
  shape = sketched(sketches)
  var parts = copy shape.parts
  for i, edit part in parts { part.weight = F64(10).powi(Int(powers[i])) }
  expect Shape(parts).bounds == shape.bounds
}

fn moved(shape: Shape, size: F64, offset: Point) -> Shape {
  Shape(shape.parts.map(part => {
    linear = Affine { ..part.map, dx: 0.0, dy: 0.0 }
    map = linear.moved(Point(part.map.dx, part.map.dy) * size + (offset - linear.apply(offset)))
    Part { ..part, map }
  }))
}

test "a shape of any size has the same circle, to scale" {
  size = each(1e-149, 1e-20, 1e200, 4e307)
  shape = moved(maple(), size, Point(0, 0))
  expect 3.694 <= shape.bounds.radius / size <= 3.769
  expect_inside(shape)
}

test "a shape that's too small for floats to measure is still inside its circle" {
  (size, distance) = each((1e-151, 0.0), (1e-320, 0.0), (1.0, 1e14), (1.0, 1e16), (1e285, -1e300))
  shape = moved(maple(), size, Point(distance, distance / 3.0))
  expect 1e-150 <= shape.bounds.radius <= enclosing(shape).radius
  expect_inside(shape)
}
