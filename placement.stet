// Where a piece is in the window, in floats, with a bound on what rounding has cost.

import ./exact { ExactAffine, displacement }
import ./geometry { Affine, Circle, Point, rounded_up, rounding }

// `map` takes the unit circle, which stands for the shape's enclosing circle, to the piece.
//
// `error` bounds how far the map's offset is from the true one, plus the stretch of the difference
// between its matrix and the true one. So no point of the unit circle is placed further off.
pub type Placement {
  pub readonly map: Affine,
  pub readonly error: F64,
  // The circle's radius, which is asked for too often to work out each time.
  radius: F64,
}

fn Placement.with_error(map: Affine, error: F64) -> Placement {
  Placement { map, error, radius: rounded_up(map.stretch() + error) }
}

// An exact map from the plane to pixels may drop its bits below 2^lowest_bit after each part, which
// keeps its numbers from growing with the depth. A shape's coordinates are below 2^1025, so even
// 2^63 parts move it by less than `trimming_error` pixels.
pub const lowest_bit = -1200
const trimming_error = 1e-30

// Rounds a map from the unit circle to pixels. The result is in units of 2^shift pixels.
pub fn Placement.new(exact: ExactAffine, shift: Int) -> Placement {
  map = exact.to_floats(shift)
  Placement.with_error(map, rounding * magnitude(map) + trimming_error)
}

// Returns the placement of a smaller copy inside this one. That copy's map takes the unit circle
// into itself, so it doesn't magnify the error that's already there.
pub fn Placement.inner(self, unit_map: Affine) -> Placement {
  Placement.with_error(@map.after(unit_map), rounded_up(@error + rounding * magnitude(@map)))
}

// Returns a circle that holds the piece's true bounding circle.
pub fn Placement.circle(self) -> Circle {
  Circle { center: Point(@map.dx, @map.dy), radius: @radius }
}

fn magnitude(map: Affine) -> F64 {
  map.xx.abs() + map.xy.abs() + map.yx.abs() + map.yy.abs() + map.dx.abs() + map.dy.abs()
}

// Returns the map that takes the unit circle to `circle`.
pub fn onto(circle: Circle) -> ExactAffine {
  ExactAffine(Affine.scaling(circle.radius).moved(circle.center))
}

// Rewrites one of a shape's maps for the coordinates in which `unit` is the unit circle. That has
// to be about as large as the enclosing circle, with its center inside it.
pub fn unit_map(map: Affine, unit: Circle) -> Affine {
  offset = displacement(map, unit.center, unit.radius)
    else panic("a map moves the center by no more than a few radii")
  Affine { ..map, dx: offset.x, dy: offset.y }
}

// Rewrites a point for those coordinates. It has to be near `unit`.
pub fn unit_point(point: Point, unit: Circle) -> Point {
  displacement(Affine { dx: point.x, dy: point.y }, unit.center, unit.radius)
    else panic("the point is within a few radii")
}

// Whether the circle shares a point with the rectangle from (0, 0) to `corner`, edges included.
pub fn touches(circle: Circle, corner: Point) -> Bool {
  // Most circles are centered inside it, and this is a quicker way to accept those.
  if 0.0 <= circle.center.x <= corner.x and 0.0 <= circle.center.y <= corner.y { return true }

  across = gap(circle.center.x, corner.x)
  down = gap(circle.center.y, corner.y)
  across * across + down * down <= rounded_up(circle.radius * circle.radius)
}

// Returns how far a coordinate is from the range from 0 to `end`.
fn gap(coordinate: F64, end: F64) -> F64 { max(max(-coordinate, coordinate - end), 0.0) }

// A circle that has any point of the window in it is never turned away. The search keeps its
// numbers far below these limits.
pub proof fn no_touch_is_missed(circle: Circle, corner: Point, point: Point) {
  spec x = circle.center.x - point.x
  spec y = circle.center.y - point.y

  require circle.center.x.abs() <= 1e12, circle.center.y.abs() <= 1e12, 0.0 <= circle.radius <= 1e12
  require 0.0 <= point.x <= corner.x <= 1e12, 0.0 <= point.y <= corner.y <= 1e12

  claim if x * x + y * y <= circle.radius * circle.radius { touches(circle, corner) }

  gap_is_least(circle.center.x, point.x, corner.x)
  gap_is_least(circle.center.y, point.y, corner.y)
  squares_keep_order(gap(circle.center.x, corner.x), gap(circle.center.y, corner.y), x, y)
  prove circle.radius * circle.radius <= rounded_up(circle.radius * circle.radius)
}

proof fn gap_is_least(coordinate: F64, inside: F64, end: F64) {
  require coordinate.abs() <= 1e12, 0.0 <= inside <= end <= 1e12
  claim 0.0 <= gap(coordinate, end) <= (coordinate - inside).abs()
}

proof fn squares_keep_order(a: F64, b: F64, x: F64, y: F64) {
  require 0.0 <= a <= x.abs() <= 1e13, 0.0 <= b <= y.abs() <= 1e13
  claim a * a + b * b <= x * x + y * y
}
