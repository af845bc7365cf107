// Points, circles and affine maps, in floats.

part proofs/stretch

// Bounds the relative error of a short formula. It allows for 32 roundings, and no formula that
// relies on it has half as many.
pub const rounding = 16.0 * F64.epsilon()

// Bounds the absolute error of a length whose square is too small for a float.
pub const underflow = 1e-150

// Turns the computed value of a short formula, which isn't negative, into an upper bound.
pub fn rounded_up(x: F64) -> F64 { x * (1.0 + rounding) }

pub data Point { x: F64, y: F64 }
pub Point is vector

pub fn Point.new(x: F64, y: F64) -> Point { Point { x, y } }
pub fn Point.is_finite(self) -> Bool { @x.is_finite() and @y.is_finite() }
pub fn Point.length(self) -> F64 { @x.hypot(@y) }
internal fn Point.dot(self, other: Point) -> F64 { @x * other.x + @y * other.y }

pub data Circle { center: Point, radius: F64 }

// Takes (x, y) to (xx * x + xy * y + dx, yx * x + yy * y + dy). A field that's left out is 0.
pub data Affine {
  xx: F64 = 0.0,
  xy: F64 = 0.0,
  yx: F64 = 0.0,
  yy: F64 = 0.0,
  dx: F64 = 0.0,
  dy: F64 = 0.0,
}

// Scales by `factor`, and leaves the point `toward` where it is.
pub fn Affine.scaling(factor: F64, toward: Point = Point { x: 0.0, y: 0.0 }) -> Affine {
  Affine { xx: factor, yy: factor }.moved(toward - toward * factor)
}

// Applies this map, and then turns the result counterclockwise about the origin. A multiple of 90
// degrees is exact, and any other angle is rounded.
pub fn Affine.turned(self, degrees: F64) -> Affine {
  within_turn = degrees.floor_mod(360.0)

  // This tests `degrees`, since `floor_mod` can round a negative angle to a right one.
  if degrees % 90.0 == 0.0 {
    if within_turn == 0.0 { return self }
    if within_turn == 90.0 { return @quarter_turned() }
    if within_turn == 180.0 { return @quarter_turned().quarter_turned() }
    return @quarter_turned().quarter_turned().quarter_turned()
  }

  angle = within_turn.to_radians()
  Affine { xx: angle.cos(), xy: -angle.sin(), yx: angle.sin(), yy: angle.cos() }.after(self)
}

fn Affine.quarter_turned(self) -> Affine {
  Affine { xx: negated(@yx), xy: negated(@yy), yx: @xx, yy: @xy, dx: negated(@dy), dy: @dx }
}

// Leaves a zero alone, so that a turned map doesn't print as having a -0.
fn negated(x: F64) -> F64 {
  if x == 0.0 { x } else { -x }
}

// Applies this map, and then moves the result.
pub fn Affine.moved(self, offset: Point) -> Affine {
  Affine { ..self, dx: @dx + offset.x, dy: @dy + offset.y }
}

pub fn Affine.apply(self, point: Point) -> Point {
  Point(@xx * point.x + @xy * point.y + @dx, @yx * point.x + @yy * point.y + @dy)
}

// Returns the direction whose dot product with any line is that of `direction` with the line's
// image.
internal fn Affine.pulled_back(self, direction: Point) -> Point {
  Point(direction.dot(Point(@xx, @yx)), direction.dot(Point(@xy, @yy)))
}

// Returns the map that applies `first`, and then this one.
pub fn Affine.after(self, first: Affine) -> Affine {
  offset = @apply(Point(first.dx, first.dy))
  Affine {
    xx: @xx * first.xx + @xy * first.yx,
    xy: @xx * first.xy + @xy * first.yy,
    yx: @yx * first.xx + @yy * first.yx,
    yy: @yx * first.xy + @yy * first.yy,
    dx: offset.x,
    dy: offset.y,
  }
}

pub fn Affine.is_finite(self) -> Bool {
  @xx.is_finite()
    and @xy.is_finite()
    and @yx.is_finite()
    and @yy.is_finite()
    and @dx.is_finite()
    and @dy.is_finite()
}

// Returns the most that the map lengthens any line, which is its larger singular value. Rounding
// never makes the answer too small, so a map shrinks in every direction if this is below 1.
pub fn Affine.stretch(self) -> F64 {
  // The map is the sum of a scaled rotation and a scaled reflection, and in some direction the two
  // line up. Unlike the usual formula with a discriminant, this one has no cancellation.
  rotation = quick_length(@xx + @yy, @yx - @xy)
  reflection = quick_length(@xx - @yy, @yx + @xy)
  rounded_up((rotation + reflection) / 2.0) + underflow
}

fn quick_length(x: F64, y: F64) -> F64 { (x * x + y * y).sqrt() }

// Returns the one point that a shrinking map leaves where it is.
internal fn Affine.fixed_point(self) -> Point {
  determinant = (1.0 - @xx) * (1.0 - @yy) - @xy * @yx
  Point((1.0 - @yy) * @dx + @xy * @dy, @yx * @dx + (1.0 - @xx) * @dy) / determinant
}

// The squared length of a line that goes `x` across and `y` up.
pub spec fn square(x: F64, y: F64) -> F64 { x * x + y * y }

// No line is lengthened by more than the stretch, apart from rounding in the 15th digit. The
// lengths here are squared.
pub proof fn stretch_bounds_every_line(map: Affine, x: F64, y: F64) {
  spec image = square(map.xx * x + map.xy * y, map.yx * x + map.yy * y)

  require map.xx.abs() <= 2.0, map.xy.abs() <= 2.0, map.yx.abs() <= 2.0, map.yy.abs() <= 2.0
  require x.abs() <= 1.0, y.abs() <= 1.0

  claim image <= map.stretch() * map.stretch() * square(x, y) * (1.0 + 1e-14) + 1e-18

  spec a = map.xx + map.yy
  spec b = map.yx - map.xy
  spec c = map.xx - map.yy
  spec d = map.yx + map.xy
  spec turned = Point { x: a * x - b * y, y: b * x + a * y }
  spec mirrored = Point { x: c * x + d * y, y: d * x - c * y }
  spec dot = turned.x * mirrored.x + turned.y * mirrored.y
  rotation_scales_lengths(a, b, x, y)
  reflection_scales_lengths(c, d, x, y)
  cauchy_schwarz(turned.x, turned.y, mirrored.x, mirrored.y)
  dot_is_bounded(
    dot,
    square(turned.x, turned.y),
    square(mirrored.x, mirrored.y),
    quick_length(a, b),
    quick_length(c, d),
    square(x, y),
  )
  image_splits_in_two(map.xx, map.xy, map.yx, map.yy, x, y)
  sizes_add_up(
    image,
    square(a, b),
    square(c, d),
    dot,
    quick_length(a, b),
    quick_length(c, d),
    square(x, y),
  )
}

// So `stretch_bounds_every_line` covers every map whose stretch is below 1.
pub proof fn small_stretch_bounds_entries(map: Affine) {
  require map.stretch() < 1.0
  claim map.xx.abs() <= 2.0 and map.xy.abs() <= 2.0 and map.yx.abs() <= 2.0 and map.yy.abs() <= 2.0
}

// Not even the last digit is lost for a scaled rotation or reflection, where every line is a worst
// case. The margin is more than this claim's own rounding.
pub proof fn stretch_bounds_a_similarity(map: Affine) {
  require map.xx.abs() <= 2.0, map.yx.abs() <= 2.0
  require (map.yy == map.xx and map.xy == -map.yx) or (map.yy == -map.xx and map.xy == map.yx)

  claim if map.stretch() < 1.0 { square(map.xx, map.yx) < 1.0 - 1e-15 }

  if map.stretch() < 1.0 {
    if map.yy == map.xx and map.xy == -map.yx {
      half_is_short(map.xx + map.yy, map.yx - map.xy, map.xx, map.yx)
    } else {
      // A reflection is the same argument, with the other half of the map.
      half_is_short(map.xx - map.yy, map.yx + map.xy, map.xx, map.yx)
    }
  }
}

// A quarter turn only swaps numbers and changes their signs, and four turns by any multiple of it
// give the same map back.
pub proof fn quarter_turns_lose_nothing(map: Affine, degrees: F64) {
  require map.is_finite(), degrees % 90.0 == 0.0

  claim map.turned(90.0)
    == Affine { xx: -map.yx, xy: -map.yy, yx: map.xx, yy: map.xy, dx: -map.dy, dy: map.dx }
  claim map.turned(degrees).turned(degrees).turned(degrees).turned(degrees) == map
}
