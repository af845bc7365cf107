// The pixels where a copy may have a point.
//
// A copy's circle is far too wide for that if the copy is squashed. On a fern's stem, each of the
// countless hidden copies has a circle that reaches the empty pixels beside it. So a copy is
// bounded by four bands instead: two along the window's axes, and two along its own.

import ./exact { Exact, ExactAffine, ExactPoint }
import ./geometry { Affine, Point, rounding }
import ./outline { Outline }
import ./placement { Placement }
import ./view { Side, View }

// The numbers from `start` up to `end`, which isn't included.
pub data Span { start: Int, end: Int }

pub type Footprint { pub readonly rows: Span, width: Side, bands: [Band; 3] }

// The pixel positions whose dot product with `normal` is from `low` to `high`, either of which may
// be infinite. The normal's numbers are within ±1.
type Band { normal: Point, low: F64, high: F64 }

// Each band is this many pixels wider on each side, which covers all the rounding here. Only
// numbers below 2^28 can decide whether it has a pixel of the window.
const slack = rounding * F64(1 << 28)

// Returns the footprint of a copy that floats can place.
pub fn of_placed(placed: Placement, outline: Outline, view: View) -> Footprint {
  map = placed.map
  Footprint(view, placed_band(placed, outline, Point(0, 1)), [
    placed_band(placed, outline, Point(1, 0)),
    placed_band(placed, outline, normal_to(map.xx, map.yx)),
    placed_band(placed, outline, normal_to(map.xy, map.yy)),
  ])
}

// Any normal gives a band that holds the copy, so its rounding does no harm.
fn normal_to(x: F64, y: F64) -> Point {
  size = max(x.abs(), y.abs())
  if size > 0.0 { Point(-y / size, x / size) } else { Point(0, 0) }
}

fn placed_band(placed: Placement, outline: Outline, normal: Point) -> Band {
  map = placed.map
  center = normal.dot(Point(map.dx, map.dy))
  direction = map.pulled_back(normal)

  // The normal is less than 2 long.
  error = 2.0 * placed.error
  Band {
    normal,
    low: center - outline.reach(-direction) - error,
    high: center + outline.reach(direction) + error,
  }
}

// Returns the footprint of a copy that's too large for floats, given its map from the unit circle.
pub fn of_huge(map: ExactAffine, outline: Outline, view: View) -> Footprint {
  Footprint(view, huge_band(map, outline, ExactPoint(Point(0, 1))), [
    huge_band(map, outline, ExactPoint(Point(1, 0))),
    huge_band(map, outline, exact_normal_to(map.xx, map.yx)),
    huge_band(map, outline, exact_normal_to(map.xy, map.yy)),
  ])
}

// This one has to be exact, or a flat copy's band would be as wide as 1e-16 of its length.
fn exact_normal_to(x: Exact, y: Exact) -> ExactPoint {
  normal = ExactPoint { x: Exact(0.0).minus(y), y: x }
  normal.times(Exact(1.0).shifted(-(normal.top_bit() else 0)))
}

fn huge_band(map: ExactAffine, outline: Outline, normal: ExactPoint) -> Band {
  center = normal.dot(map.offset)
  direction = ExactPoint {
    x: normal.dot(ExactPoint { x: map.xx, y: map.yx }),
    y: normal.dot(ExactPoint { x: map.xy, y: map.yy }),
  }

  shift = direction.top_bit() else 0
  scaled = direction.to_floats(shift)
  Band {
    normal: normal.to_floats(0),
    low: center.minus(Exact(outline.reach(-scaled)).shifted(shift)).to_float(0),
    high: center.plus(Exact(outline.reach(scaled)).shifted(shift)).to_float(0),
  }
}

fn Footprint.new(view: View, level: Band, bands: [Band; 3]) -> Footprint {
  rows = pixels_between(level.low - slack, level.high + slack, view.height)
  Footprint { rows, width: view.width, bands }
}

pub spec fn Footprint.has(self, x: Int, y: Int) -> Bool {
  @rows.start <= y < @rows.end and @columns(y).start <= x < @columns(y).end
}

// Whether it's for a window of this size.
pub spec fn Footprint.fits(self, width: Int, height: Int) -> Bool {
  @width == width and 0 <= @rows.start and @rows.end <= height
}

// Returns the columns that the footprint has in one of its rows.
pub fn Footprint.columns(self, row: Int) -> Span {
  claim 0 <= result.start and result.end <= @width

  var left = -F64.infinity(), right = F64.infinity()
  for band in @bands {
    (from, to) = band.crossing(row)
    left = max(left, from)
    right = min(right, to)
  }

  pixels_between(left, right, @width)
}

// Returns the least and the greatest x that the band has in a row.
fn Band.crossing(self, row: Int) -> (F64, F64) {
  top = @normal.y * F64(row)
  bottom = @normal.y * (F64(row) + 1.0)
  least = @low - slack - max(top, bottom)
  most = @high + slack - min(top, bottom)

  // A level band is tilted by far less than the slack, so that it has the whole row or none of it.
  across = max(@normal.x.abs(), 1e-100)
  if @normal.x < 0.0 { (-most / across, -least / across) } else { (least / across, most / across) }
}

// Returns those of the first `count` pixels along an axis that have a point from `low` to `high`.
fn pixels_between(low: F64, high: F64, count: Side) -> Span {
  Span { start: low.to_int_clamped(0, count), end: (high + 1.0).to_int_clamped(0, count) }
}
