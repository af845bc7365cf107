// Arithmetic that never rounds. Every finite float is an integer times a power of two, and so are
// the sums and products of such numbers.

import big { Integer }
import ./geometry { Affine, Point }

// Stands for mantissa * 2^exponent.
pub type Exact { mantissa: Integer, exponent: Int }

pub fn Exact.new(x: F64) -> Exact {
  require x.is_finite()

  (fraction, exponent) = x.frexp()
  whole = fraction.ldexp(53).to_int() else panic("a finite float has 53 bits")
  if whole == 0 { return Exact { mantissa: Integer.from_int(0), exponent: 0 } }

  // Without its trailing zeros, a factor such as 0.5 adds no bits to a product.
  zeros = Int(u64(whole.abs()).trailing_zeros())
  Exact { mantissa: Integer.from_int(whole >> zeros), exponent: exponent - 53 + zeros }
}

pub fn Exact.is_zero(self) -> Bool { @mantissa.is_zero() }

pub fn Exact.plus(self, other: Exact) -> Exact {
  if @is_zero() { return other }
  if other.is_zero() { return self }
  exponent = min(@exponent, other.exponent)
  Exact { mantissa: @mantissa_at(exponent).add(other.mantissa_at(exponent)), exponent }
}

pub fn Exact.minus(self, other: Exact) -> Exact {
  @plus(Exact { mantissa: other.mantissa.neg(), exponent: other.exponent })
}

pub fn Exact.times(self, other: Exact) -> Exact {
  Exact { mantissa: @mantissa.mul(other.mantissa), exponent: @exponent + other.exponent }
}

// Returns this number times 2^power.
pub fn Exact.shifted(self, power: Int) -> Exact {
  Exact { mantissa: @mantissa, exponent: @exponent + power }
}

// Returns the number without its bits below 2^lowest, so it's rounded down.
pub fn Exact.trimmed(self, lowest: Int) -> Exact {
  if @exponent >= lowest { return self }
  Exact { mantissa: @mantissa.shr(lowest - @exponent), exponent: lowest }
}

// Returns the least n for which the number is between -2^n and 2^n, or none if it's zero.
pub fn Exact.top_bit(self) -> Int? {
  if @is_zero() { none } else { @mantissa.magnitude.bit_length() + @exponent }
}

// Returns this number divided by 2^shift, to within two roundings. Unlike `ratio`, it's quick for
// any shift.
pub fn Exact.to_float(self, shift: Int) -> F64 {
  short = @trimmed((@top_bit() else return 0.0) - 62)
  mantissa = short.mantissa.to_int() else panic("62 bits fit in an Int")
  F64(mantissa).ldexp(short.exponent - shift)
}

// Returns the float that's nearest to the quotient, or none if that isn't finite.
pub fn Exact.ratio(self, divisor: Exact) -> F64? {
  exponent = min(@exponent, divisor.exponent)
  @mantissa_at(exponent).divide_to_float(divisor.mantissa_at(exponent))
}

// Returns the mantissa that the same number has with a lower exponent.
fn Exact.mantissa_at(self, exponent: Int) -> Integer { @mantissa.shl(@exponent - exponent) }

pub data ExactPoint { x: Exact, y: Exact }

pub fn ExactPoint.new(point: Point) -> ExactPoint {
  ExactPoint { x: Exact(point.x), y: Exact(point.y) }
}

pub fn ExactPoint.plus(self, other: ExactPoint) -> ExactPoint {
  ExactPoint { x: @x.plus(other.x), y: @y.plus(other.y) }
}

pub fn ExactPoint.minus(self, other: ExactPoint) -> ExactPoint {
  ExactPoint { x: @x.minus(other.x), y: @y.minus(other.y) }
}

pub fn ExactPoint.times(self, factor: Exact) -> ExactPoint {
  ExactPoint { x: @x.times(factor), y: @y.times(factor) }
}

pub fn ExactPoint.dot(self, other: ExactPoint) -> Exact {
  @x.times(other.x).plus(@y.times(other.y))
}

// Returns the higher top bit of the two numbers, or none if they're both zero.
pub fn ExactPoint.top_bit(self) -> Int? {
  [@x.top_bit(), @y.top_bit()].filter_map(bit => bit).max()
}

// Returns the point with both of its numbers divided by 2^shift.
pub fn ExactPoint.to_floats(self, shift: Int) -> Point {
  Point(@x.to_float(shift), @y.to_float(shift))
}

// Returns the floats that are nearest to the quotients, or none if one isn't finite.
pub fn ExactPoint.ratio(self, divisor: Exact) -> Point? {
  Point(try @x.ratio(divisor), try @y.ratio(divisor))
}

pub data ExactAffine { xx: Exact, xy: Exact, yx: Exact, yy: Exact, offset: ExactPoint }

pub fn ExactAffine.new(map: Affine) -> ExactAffine {
  ExactAffine {
    xx: Exact(map.xx),
    xy: Exact(map.xy),
    yx: Exact(map.yx),
    yy: Exact(map.yy),
    offset: ExactPoint(Point(map.dx, map.dy)),
  }
}

pub fn ExactAffine.apply(self, point: ExactPoint) -> ExactPoint {
  ExactPoint {
    x: @xx.times(point.x).plus(@xy.times(point.y)).plus(@offset.x),
    y: @yx.times(point.x).plus(@yy.times(point.y)).plus(@offset.y),
  }
}

// Returns the map that applies `first`, and then this one.
pub fn ExactAffine.after(self, first: ExactAffine) -> ExactAffine {
  ExactAffine {
    xx: @xx.times(first.xx).plus(@xy.times(first.yx)),
    xy: @xx.times(first.xy).plus(@xy.times(first.yy)),
    yx: @yx.times(first.xx).plus(@yy.times(first.yx)),
    yy: @yx.times(first.xy).plus(@yy.times(first.yy)),
    offset: @apply(first.offset),
  }
}

pub fn ExactAffine.trimmed(self, lowest: Int) -> ExactAffine {
  ExactAffine {
    xx: @xx.trimmed(lowest),
    xy: @xy.trimmed(lowest),
    yx: @yx.trimmed(lowest),
    yy: @yy.trimmed(lowest),
    offset: ExactPoint { x: @offset.x.trimmed(lowest), y: @offset.y.trimmed(lowest) },
  }
}

// Returns the highest top bit of the six numbers, or none if they're all zero.
pub fn ExactAffine.top_bit(self) -> Int? {
  bits = [
    @xx.top_bit(),
    @xy.top_bit(),
    @yx.top_bit(),
    @yy.top_bit(),
    @offset.x.top_bit(),
    @offset.y.top_bit(),
  ]
  bits.filter_map(bit => bit).max()
}

// Returns the map with each of its numbers divided by 2^shift.
pub fn ExactAffine.to_floats(self, shift: Int) -> Affine {
  Affine {
    xx: @xx.to_float(shift),
    xy: @xy.to_float(shift),
    yx: @yx.to_float(shift),
    yy: @yy.to_float(shift),
    dx: @offset.x.to_float(shift),
    dy: @offset.y.to_float(shift),
  }
}

// Returns how far the map moves a point, in multiples of `unit`, or none if that isn't finite. It's
// only rounded once, since the subtraction cancels most digits of a shape far from the origin.
pub fn displacement(map: Affine, point: Point, unit: F64) -> Point? {
  ExactAffine(map).apply(ExactPoint(point)).minus(ExactPoint(point)).ratio(Exact(unit))
}
