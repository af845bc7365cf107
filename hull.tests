// The coordinates are few and whole, so that points often tie or line up, and products are exact.
type Coordinate = Int where -4 <= it <= 4
data Spot { x: Coordinate, y: Coordinate }
type Spots = List<Spot> where 1 <= it.size <= 12

fn Spot.point(self) -> Point { Point(F64(@x), F64(@y)) }

fn hull_of(points: [Point]) -> Hull {
  var hull = Hull(points[0])
  for point in points { hull.add(point) }
  hull
}

// The distance is the widest gap between the point and all the others, in any direction. Only those
// from another point, and those across a line through two, can be the widest.
fn true_distance(points: [Point], point: Point) -> F64 {
  across = points.flat_map(a => points.map(b => Point(a.y - b.y, b.x - a.x)))
  var widest = 0.0
  for direction in across + points.map(other => point - other) {
    if direction == Point(0, 0) { continue }
    gap = points.map(other => direction.dot(point - other)).min() else panic("it isn't empty")
    widest = max(widest, gap / direction.length())
  }

  widest
}

test "a distance is never understated, and is zero inside" (spots: Spots) {
  points = spots.map(spot => spot.point())
  hull = hull_of(points)
  for x in -5..=5 {
    for y in -5..=5 {
      point = Point(F64(x), F64(y))
      truth = true_distance(hull.corners(), point)
      expect hull.distance(point) >= truth - 1e-14
      if truth == 0.0 { expect hull.distance(point) < 1e-14 }
    }
  }
}

test "the corners are some of the points, and hold all of them" (spots: Spots) {
  points = spots.map(spot => spot.point())
  hull = hull_of(points)
  expect hull.corners().all(corner => points.has(corner))
  for point in points {
    expect true_distance(hull.corners(), point) == 0.0
    expect hull.has_corner(point) == hull.corners().has(point)
  }
}

test "a corner that ends up inside or on a side is dropped" {
  hull = hull_of([Point(1, 1), Point(1, 0), Point(0, 1), Point(0, 0), Point(4, 0), Point(0, 4)])
  expect hull.corners() == [Point(0, 0), Point(0, 4), Point(4, 0)] and hull.size() == 5
  expect hull.distance(Point(1, -3)) == 3.0 and hull.distance(Point(-2, 1)) == 2.0
}

test "a hull that's as thin as floats go keeps its tip" {
  hull = hull_of([Point(0, 0), Point(2e-320, 1e-5), Point(4e-320, 0)])
  expect hull.distance(Point(1e-320, 2e-5)).is_near(1e-5, 1e-15)
}
