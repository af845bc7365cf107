// Fits a map to a pair of triangles.

import ./exact { Exact, ExactPoint }
import ./geometry { Affine, Point }

pub data Triangle { a: Point, b: Point, c: Point }

pub fn Triangle.new(a: Point, b: Point, c: Point) -> Triangle { Triangle { a, b, c } }

pub type FitProblem = corner_not_finite | flat_base | map_too_large

FitProblem is Shown {
  fn text(self) -> Text {
    match self {
      :corner_not_finite => "a triangle has a corner that isn't finite"
      :flat_base => "the base triangle's corners are on one line, so they don't fix a map"
      :map_too_large => "the map between the triangles has a number that's too large for a float"
    }
  }
}

// Returns the map that takes this triangle's corners a, b and c to those of `placed`, which may be
// mirrored or flat. Each of its six numbers is the float that's nearest to the true one.
pub fn Triangle.map_to(self, placed: Triangle) -> Affine fails FitProblem {
  if not @is_finite() or not placed.is_finite() { fail :corner_not_finite }

  // This is Cramer's rule. It's done exactly, since floats can't tell a thin base from a flat one.
  origin = ExactPoint(@a)
  u = ExactPoint(@b).minus(origin)
  v = ExactPoint(@c).minus(origin)
  area = u.x.times(v.y).minus(u.y.times(v.x))
  if area.is_zero() { fail :flat_base }

  base = Base { origin, u, v, area }
  (xx, xy, dx) = base.solve(placed.a.x, placed.b.x, placed.c.x) else fail :map_too_large
  (yx, yy, dy) = base.solve(placed.a.y, placed.b.y, placed.c.y) else fail :map_too_large
  Affine { xx, xy, yx, yy, dx, dy }
}

fn Triangle.is_finite(self) -> Bool { @a.is_finite() and @b.is_finite() and @c.is_finite() }

// A corner, the two sides that leave it, and the signed area of the parallelogram that they span.
type Base { origin: ExactPoint, u: ExactPoint, v: ExactPoint, area: Exact }

// Returns p, q and r such that p * x + q * y + r has the given values at the three corners.
fn Base.solve(self, at_a: F64, at_b: F64, at_c: F64) -> (F64, F64, F64)? {
  along_u = Exact(at_b).minus(Exact(at_a))
  along_v = Exact(at_c).minus(Exact(at_a))
  p = along_u.times(@v.y).minus(along_v.times(@u.y))
  q = along_v.times(@u.x).minus(along_u.times(@v.x))
  r = Exact(at_a).times(@area).minus(p.times(@origin.x)).minus(q.times(@origin.y))
  (try p.ratio(@area), try q.ratio(@area), try r.ratio(@area))
}
