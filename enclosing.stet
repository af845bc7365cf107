// Finds a shape's enclosing circle, which each of its maps takes into itself.
//
// If each map takes a circle into itself, then so does any sequence of them, and so the circle
// holds the shape. A map f that stretches by at most s does that if |f(c) - c| + s * r <= r, where
// c is the center and r the radius. Any center will do, so a rough search proposes one, and only
// the radius has to be worked out with care.

import ./exact { displacement }
import ./geometry { Affine, Circle, Point, rounded_up, underflow }

// The search for a center passes through numbers up to about 2^50 times the final radius, so it
// runs on a shape that's this many times smaller. Dividing by a power of two changes no digits.
const headroom = F64(1).ldexp(64)

// Returns a circle that each map takes into itself, or none if floats can't hold one.
pub fn enclosing_circle(maps: [Affine]) -> Circle? {
  require maps.size > 0, maps.all(map => map.is_finite() and map.stretch() < 1.0)
  claim if result is some(circle) { circle.center.is_finite() and circle.radius.is_finite() }

  smaller = maps.map(map => Affine { ..map, dx: map.dx / headroom, dy: map.dy / headroom })
  center = good_center(smaller) * headroom
  if not center.is_finite() { return none }

  var radius = 0.0
  for map in maps {
    distance = (try displacement(map, center, 1.0)).length() + underflow
    radius = max(radius, rounded_up(distance / (1.0 - map.stretch())))
  }

  if radius.is_finite() { Circle { center, radius } } else { none }
}

// Returns close to the smallest circle around some points, or none if floats can't hold one. A map
// that takes the whole plane to one point takes a circle into itself just when the circle has that
// point, so this is the enclosing circle of such maps.
pub fn circle_around(points: [Point]) -> Circle? {
  enclosing_circle(points.map(point => Affine { dx: point.x, dy: point.y }))
}

// Returns a center that needs close to the smallest radius. The radius that's needed is a convex
// function of the center, so each coordinate can be found by narrowing a range.
fn good_center(maps: [Affine]) -> Point {
  gaps = maps.map(map => 1.0 - map.stretch())

  // Every enclosing circle holds this point, so a better center is within `reach` of it.
  start = maps[0].fixed_point()
  reach = rough_radius(maps, gaps, start)

  (x, _) = minimize(start.x, reach, x => {
    minimize(start.y, reach, y => rough_radius(maps, gaps, Point(x, y))).1
  })

  (y, radius) = minimize(start.y, reach, y => rough_radius(maps, gaps, Point(x, y)))
  if radius < reach { Point(x, y) } else { start }
}

fn rough_radius(maps: [Affine], gaps: [F64], center: Point) -> F64 {
  var radius = 0.0
  for i, map in maps {
    radius = max(radius, (map.apply(center) - center).length() / gaps[i])
  }

  radius
}

const golden_ratio = 0.6180339887498949

// This many rounds narrow a range to less than 1e-13 of its width.
const search_rounds = 64

// Returns where a convex function is least within `reach` of `middle`, and its value there. This is
// a golden-section search.
fn minimize(middle: F64, reach: F64, cost: fn(F64) -> F64) -> (F64, F64) {
  // `best` stays between the two ends, and closer to `near`. Either end may be the lower one.
  var near = middle - reach, far = middle + reach
  var best = far + (near - far) * golden_ratio
  var least = cost(best)
  for _ in 0..search_rounds {
    probe = near + (far - near) * golden_ratio
    value = cost(probe)
    if value < least {
      near = best
      best = probe
      least = value
    } else {
      far = near
      near = probe
    }
  }

  (best, least)
}
