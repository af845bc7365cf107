// Points, circles and affine maps, in floats.

// Bounds the relative error of a short formula. It allows for 32 roundings, and no formula that
// relies on it has half as many.
pub const rounding = 16.0 * F64.epsilon()

// Bounds the absolute error of a length whose square is too small for a float.
pub const underflow = 1e-150

// Turns the computed value of a short formula, which isn't negative, into an upper bound.
pub fn rounded_up(x: F64) -> F64 { x * (1.0 + rounding) }

pub data Point { x: F64, y: F64 }
pub Point is vector

pub fn Point.new(x: F64, y: F64) -> Point { Point { x, y } }
pub fn Point.is_finite(self) -> Bool { @x.is_finite() and @y.is_finite() }
pub fn Point.length(self) -> F64 { @x.hypot(@y) }

pub data Circle { center: Point, radius: F64 }

// Takes (x, y) to (xx * x + xy * y + dx, yx * x + yy * y + dy). A field that's left out is 0.
pub data Affine {
  xx: F64 = 0.0,
  xy: F64 = 0.0,
  yx: F64 = 0.0,
  yy: F64 = 0.0,
  dx: F64 = 0.0,
  dy: F64 = 0.0,
}

// Scales by `factor`, and leaves the point `toward` where it is.
pub fn Affine.scaling(factor: F64, toward: Point = Point { x: 0.0, y: 0.0 }) -> Affine {
  Affine { xx: factor, yy: factor }.moved(toward - toward * factor)
}

// Applies this map, and then turns the result counterclockwise about the origin.
pub fn Affine.turned(self, degrees: F64) -> Affine {
  angle = degrees.floor_mod(360.0).to_radians()
  Affine { xx: angle.cos(), xy: -angle.sin(), yx: angle.sin(), yy: angle.cos() }.after(self)
}

// Applies this map, and then moves the result.
pub fn Affine.moved(self, offset: Point) -> Affine {
  Affine { ..self, dx: @dx + offset.x, dy: @dy + offset.y }
}

pub fn Affine.apply(self, point: Point) -> Point {
  Point(@xx * point.x + @xy * point.y + @dx, @yx * point.x + @yy * point.y + @dy)
}

// Returns the map that applies `first`, and then this one.
pub fn Affine.after(self, first: Affine) -> Affine {
  offset = @apply(Point(first.dx, first.dy))
  Affine {
    xx: @xx * first.xx + @xy * first.yx,
    xy: @xx * first.xy + @xy * first.yy,
    yx: @yx * first.xx + @yy * first.yx,
    yy: @yx * first.xy + @yy * first.yy,
    dx: offset.x,
    dy: offset.y,
  }
}

pub fn Affine.is_finite(self) -> Bool {
  @xx.is_finite()
    and @xy.is_finite()
    and @yx.is_finite()
    and @yy.is_finite()
    and @dx.is_finite()
    and @dy.is_finite()
}

// Returns the most that the map lengthens any line, which is its larger singular value. Rounding
// never makes the answer too small, so a map shrinks in every direction if this is below 1.
pub fn Affine.stretch(self) -> F64 {
  // The map is the sum of a scaled rotation and a scaled reflection, and in some direction the two
  // line up. Unlike the usual formula with a discriminant, this one has no cancellation.
  rotation = quick_length(@xx + @yy, @yx - @xy)
  reflection = quick_length(@xx - @yy, @yx + @xy)
  rounded_up((rotation + reflection) / 2.0) + underflow
}

fn quick_length(x: F64, y: F64) -> F64 { (x * x + y * y).sqrt() }

// Returns the one point that a shrinking map leaves where it is.
internal fn Affine.fixed_point(self) -> Point {
  determinant = (1.0 - @xx) * (1.0 - @yy) - @xy * @yx
  Point((1.0 - @yy) * @dx + @xy * @dy, @yx * @dx + (1.0 - @xx) * @dy) / determinant
}
