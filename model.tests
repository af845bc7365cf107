// Plain geometry on exact fractions, for the tests to judge the package by. It shares no arithmetic
// with the package.

import big { Integer }
import ./geometry { Affine, Circle, Point }

// Stands for top / 2^places.
pub data Fraction { top: Integer, places: Int }

pub fn fraction(x: F64) -> Fraction {
  var scaled = x, places = 0
  while scaled != scaled.floor() {
    scaled *= 2.0
    places += 1
  }

  Fraction { top: Integer.from_float(scaled) else panic("{x} isn't finite"), places }
}

pub fn add(a: Fraction, b: Fraction) -> Fraction {
  places = max(a.places, b.places)
  Fraction { top: a.top.shl(places - a.places).add(b.top.shl(places - b.places)), places }
}

pub fn sub(a: Fraction, b: Fraction) -> Fraction { add(a, Fraction { ..b, top: b.top.neg() }) }

pub fn mul(a: Fraction, b: Fraction) -> Fraction {
  Fraction { top: a.top.mul(b.top), places: a.places + b.places }
}

pub fn is_less(a: Fraction, b: Fraction) -> Bool { sub(a, b).top.negative }

fn dot(a: Fraction, b: Fraction, c: Fraction, d: Fraction) -> Fraction { add(mul(a, b), mul(c, d)) }

// The rows are (xx, xy, dx) and (yx, yy, dy).
pub data Matrix { rows: List<List<Fraction>> }

pub fn matrix(map: Affine) -> Matrix {
  x_row = [map.xx, map.xy, map.dx].map(fraction)
  y_row = [map.yx, map.yy, map.dy].map(fraction)
  Matrix { rows: [x_row, y_row] }
}

pub fn product(outer: Matrix, inner: Matrix) -> Matrix {
  rows = outer.rows.map(row => List.filled_by(3, column => {
    linear = dot(row[0], inner.rows[0][column], row[1], inner.rows[1][column])
    if column == 2 { add(linear, row[2]) } else { linear }
  }))

  Matrix { rows }
}

pub const unit_circle = Circle { center: Point(0, 0), radius: 1.0 }

// Returns the map that takes the unit circle to `circle`.
pub fn onto(circle: Circle) -> Matrix {
  matrix(Affine { xx: circle.radius, yy: circle.radius, dx: circle.center.x, dy: circle.center.y })
}

// Whether the map stretches every direction by less than the square root of `square`. That's so
// when square * I - M * transpose(M) is positive definite.
pub fn stretches_less(map: Matrix, square: Fraction) -> Bool {
  x = map.rows[0]
  y = map.rows[1]
  first = sub(square, dot(x[0], x[0], x[1], x[1]))
  second = sub(square, dot(y[0], y[0], y[1], y[1]))
  across = dot(x[0], y[0], x[1], y[1])
  is_less(fraction(0.0), first) and is_less(mul(across, across), mul(first, second))
}

// Whether `circle` holds the circle around the ellipse that the map makes of the unit circle.
pub fn holds(circle: Circle, map: Matrix) -> Bool {
  x = sub(map.rows[0][2], fraction(circle.center.x))
  y = sub(map.rows[1][2], fraction(circle.center.y))
  room = sub(fraction(circle.radius), root_above(dot(x, x, y, y)))
  is_less(fraction(0.0), room) and stretches_less(map, mul(room, room))
}

// Returns a number that's just above the square root.
fn root_above(square: Fraction) -> Fraction {
  places = square.places + 600
  root = square.top.magnitude.shl(2 * places - square.places).sqrt()
  Fraction { top: root.to_integer().add_int(1), places }
}

// Returns what's left of `map` when `other` is taken from it, number by number.
pub fn difference(map: Matrix, other: Matrix) -> Matrix {
  Matrix {
    rows: List.filled_by(2, y => List.filled_by(3, x => sub(map.rows[y][x], other.rows[y][x]))),
  }
}

pub data Drawn { xx: i8, xy: i8, yx: i8, yy: i8, dx: i8, dy: i8 }

// Turns generated numbers into a map that stretches by at most 0.6.
pub fn Drawn.map(self) -> Affine {
  n = [@xx, @xy, @yx, @yy].map(entry => F64(Int(entry) * 37 % 128) / 427.0)
  Affine { xx: n[0], xy: n[1], yx: n[2], yy: n[3], dx: F64(@dx) / 10.0, dy: F64(@dy) / 10.0 }
}

pub type Drawing = List<Drawn> where 1 <= it.size <= 4

// Returns a map whose numbers are all zero, apart from one of the six.
pub fn with_one_number(at: Int, number: F64) -> Affine {
  n = List.filled_by(6, i => if i == at { number } else { 0.0 })
  Affine { xx: n[0], xy: n[1], yx: n[2], yy: n[3], dx: n[4], dy: n[5] }
}

test "the model tells a circle that's just large enough from one that isn't" {
  ellipse = matrix(Affine { xx: 2.0, yy: 1.0, dx: 3.0, dy: 4.0 })
  expect holds(Circle { center: Point(0, 0), radius: 7.000000000000001 }, ellipse)
  expect not holds(Circle { center: Point(0, 0), radius: 6.999999999999999 }, ellipse)
}

// Whether the circle around the ellipse that the map makes of the unit circle shares a point with
// the rectangle from (0, 0) to (width, height).
pub fn reaches(map: Matrix, width: Int, height: Int) -> Bool {
  x = overshoot(map.rows[0][2], fraction(F64(width)))
  y = overshoot(map.rows[1][2], fraction(F64(height)))
  not stretches_less(map, dot(x, x, y, y))
}

fn overshoot(coordinate: Fraction, end: Fraction) -> Fraction {
  zero = fraction(0.0)
  if is_less(coordinate, zero) {
    coordinate
  } else if is_less(end, coordinate) {
    sub(coordinate, end)
  } else {
    zero
  }
}

// Returns the column and row of the window's pixel that the map takes a point to, if there is one.
pub fn pixel_of(map: Matrix, point: Point, width: Int, height: Int) -> (Int, Int)? {
  at = product(map, matrix(Affine { dx: point.x, dy: point.y }))
  x = try floor(at.rows[0][2])
  y = try floor(at.rows[1][2])
  if 0 <= x < width and 0 <= y < height { (x, y) } else { none }
}

fn floor(number: Fraction) -> Int? { number.top.shr(number.places).to_int() }
