// Arithmetic that never rounds. Every finite float is an integer times a power of two, and so are
// the sums and products of such numbers.

import big { Integer }
import ./geometry { Affine, Point }

// Stands for mantissa * 2^exponent.
pub type Exact { mantissa: Integer, exponent: Int }

pub fn Exact.new(x: F64) -> Exact {
  require x.is_finite()

  (fraction, exponent) = x.frexp()
  whole = fraction.ldexp(53).to_int() else panic("a finite float has 53 bits")
  if whole == 0 { return Exact { mantissa: Integer.from_int(0), exponent: 0 } }

  // Without its trailing zeros, a factor such as 0.5 adds no bits to a product.
  zeros = Int(u64(whole.abs()).trailing_zeros())
  Exact { mantissa: Integer.from_int(whole >> zeros), exponent: exponent - 53 + zeros }
}

pub fn Exact.is_zero(self) -> Bool { @mantissa.is_zero() }

pub fn Exact.plus(self, other: Exact) -> Exact {
  if @is_zero() { return other }
  if other.is_zero() { return self }
  exponent = min(@exponent, other.exponent)
  Exact { mantissa: @mantissa_at(exponent).add(other.mantissa_at(exponent)), exponent }
}

pub fn Exact.minus(self, other: Exact) -> Exact {
  @plus(Exact { mantissa: other.mantissa.neg(), exponent: other.exponent })
}

pub fn Exact.times(self, other: Exact) -> Exact {
  Exact { mantissa: @mantissa.mul(other.mantissa), exponent: @exponent + other.exponent }
}

// Returns this number times 2^power.
pub fn Exact.shifted(self, power: Int) -> Exact {
  Exact { mantissa: @mantissa, exponent: @exponent + power }
}

// Returns the float that's nearest to the quotient, or none if that isn't finite.
pub fn Exact.ratio(self, divisor: Exact) -> F64? {
  exponent = min(@exponent, divisor.exponent)
  @mantissa_at(exponent).divide_to_float(divisor.mantissa_at(exponent))
}

// Returns the mantissa that the same number has with a lower exponent.
fn Exact.mantissa_at(self, exponent: Int) -> Integer { @mantissa.shl(@exponent - exponent) }

pub data ExactPoint { x: Exact, y: Exact }

pub fn ExactPoint.new(point: Point) -> ExactPoint {
  ExactPoint { x: Exact(point.x), y: Exact(point.y) }
}

pub fn ExactPoint.plus(self, other: ExactPoint) -> ExactPoint {
  ExactPoint { x: @x.plus(other.x), y: @y.plus(other.y) }
}

pub fn ExactPoint.minus(self, other: ExactPoint) -> ExactPoint {
  ExactPoint { x: @x.minus(other.x), y: @y.minus(other.y) }
}

pub fn ExactPoint.times(self, factor: Exact) -> ExactPoint {
  ExactPoint { x: @x.times(factor), y: @y.times(factor) }
}

// Returns the floats that are nearest to the quotients, or none if one isn't finite.
pub fn ExactPoint.ratio(self, divisor: Exact) -> Point? {
  Point(try @x.ratio(divisor), try @y.ratio(divisor))
}

pub data ExactAffine { xx: Exact, xy: Exact, yx: Exact, yy: Exact, offset: ExactPoint }

pub fn ExactAffine.new(map: Affine) -> ExactAffine {
  ExactAffine {
    xx: Exact(map.xx),
    xy: Exact(map.xy),
    yx: Exact(map.yx),
    yy: Exact(map.yy),
    offset: ExactPoint(Point(map.dx, map.dy)),
  }
}

pub fn ExactAffine.apply(self, point: ExactPoint) -> ExactPoint {
  ExactPoint {
    x: @xx.times(point.x).plus(@xy.times(point.y)).plus(@offset.x),
    y: @yx.times(point.x).plus(@yy.times(point.y)).plus(@offset.y),
  }
}
