// A window on the plane, which can be zoomed far past what floats can tell apart.

import ./exact { Exact, ExactAffine, ExactPoint }
import ./geometry { Point }

// A width or a height in pixels. The limit keeps a window's area within the size of a list.
pub type Side = Int where 1 <= it <= 1 << 24

pub type ViewProblem = point_not_finite | size_not_positive

ViewProblem is Shown {
  fn text(self) -> Text {
    match self {
      :point_not_finite => "a view's center, anchor or offset has to be finite"
      :size_not_positive => "a view's span or zoom factor has to be finite and above zero"
    }
  }
}

// In the plane, y points up. In the window it points down, from (0, 0) at the top left corner to
// (width, height) at the bottom right. Pixels are square. Zooming and panning never round.
pub type View {
  pub readonly width: Side,
  pub readonly height: Side,
  // The number of pixels to each unit of the plane.
  scale: Exact,
  // Where the plane's origin is, in pixels.
  origin: ExactPoint,
}

// Makes a view that has `center` in its middle, and shows `span` units from left to right.
pub fn View.new(center: Point, span: F64, width: Side, height: Side) -> View fails ViewProblem {
  check_point(center)
  check_size(span)

  // The span is taken apart, since dividing by a tiny one would overflow.
  (fraction, power) = span.frexp()
  View.centered(ExactPoint(center), Exact(F64(width) / fraction).shifted(-power), width, height)
}

internal fn View.centered(
  center: ExactPoint,
  take scale: Exact,
  width: Side,
  height: Side,
) -> View {
  middle = ExactPoint(Point(F64(width), F64(height)) / 2)
  View { width, height, origin: middle.minus(flipped(center).times(scale)), scale }
}

// Returns a view that's magnified by `factor`. Whatever is at the pixel position `anchor`, or by
// default in the middle, stays there.
pub fn View.zoomed(self, factor: F64, anchor: Point? = none) -> View fails ViewProblem {
  position = anchor else Point(F64(@width), F64(@height)) / 2
  check_point(position)
  check_size(factor)

  fixed = ExactPoint(position)
  View {
    width: @width,
    height: @height,
    scale: @scale.times(Exact(factor)),
    origin: @origin.minus(fixed).times(Exact(factor)).plus(fixed),
  }
}

// Returns a view whose picture has been dragged by `offset` pixels.
pub fn View.panned(self, offset: Point) -> View fails ViewProblem {
  check_point(offset)
  View { ..self, origin: @origin.plus(ExactPoint(offset)) }
}

// Returns where a point of the plane is in the window, or none if floats can't hold that.
pub fn View.pixel_of(self, point: Point) -> Point? {
  if not point.is_finite() { return none }
  @to_pixels().apply(ExactPoint(point)).ratio(Exact(1.0))
}

// Returns the nearest floats to the point that a pixel position shows, or none if there are none.
pub fn View.point_at(self, pixel: Point) -> Point? {
  if not pixel.is_finite() { return none }
  flipped(ExactPoint(pixel).minus(@origin)).ratio(@scale)
}

internal fn View.to_pixels(self) -> ExactAffine {
  zero = Exact(0.0)
  ExactAffine { xx: @scale, xy: zero, yx: zero, yy: zero.minus(@scale), offset: @origin }
}

fn flipped(point: ExactPoint) -> ExactPoint {
  ExactPoint { x: point.x, y: Exact(0.0).minus(point.y) }
}

fn check_point(point: Point) {
  if not point.is_finite() { fail ViewProblem.point_not_finite }
}

fn check_size(size: F64) {
  if not (size > 0.0 and size.is_finite()) { fail ViewProblem.size_not_positive }
}
