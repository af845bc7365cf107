// A convex polygon around a shape, which fits it more closely than its circle does.
//
// Where parts overlap, countless hidden copies line the edge of each one. Their circles stick out
// past that edge, over pixels that a later part has yet to cover, but their outlines barely do.

import ./geometry { Affine, Circle, Point, rounded_up, rounding }

// The polygon's sides face points that are evenly spaced around a square, with this many to an
// edge.
const per_edge = 16
const sides = 4 * per_edge

// Any number of rounds gives a polygon that holds the shape. This many get as close as rounding
// allows, for parts that scale by up to about 0.9.
const most_rounds = 300

// It's in the coordinates where the shape's enclosing circle is the unit circle.
pub type Outline {
  // For each side, a bound on the dot product of its direction with any point of the shape.
  reaches: List<F64>,
}

// Starts from both of a shape's circles, and draws each side in as far as the parts' copies of the
// polygon allow. Those copies ignore restrictions, so only `bounds` keeps forbidden ones from
// taking up room.
pub fn Outline.new(unit_maps: [Affine], bounds: Circle) -> Outline {
  var outline = Outline {
    reaches: List.filled_by(sides, i => {
      length = rounded_up(facing(i).length())
      min(length, facing(i).dot(bounds.center) + length * bounds.radius + rounding)
    }),
  }

  for _ in 0..most_rounds {
    reaches = List.filled_by(sides, i => {
      min(outline.reaches[i], outline.reach_of_copies(unit_maps, facing(i)))
    })

    if reaches == outline.reaches { break }
    outline = Outline { reaches }
  }

  outline
}

fn Outline.reach_of_copies(self, unit_maps: [Affine], direction: Point) -> F64 {
  var most = -F64.infinity()
  for map in unit_maps {
    most = max(most, direction.dot(Point(map.dx, map.dy)) + @reach(map.pulled_back(direction)))
  }

  most + rounding
}

// The sides go counterclockwise from (1, -1).
fn facing(side: Int) -> Point {
  along = F64(side % per_edge) * 2.0 / F64(per_edge) - 1.0
  [Point(1, along), Point(-along, 1), Point(-1, -along), Point(along, -1)][side / per_edge]
}

// Returns a bound on the dot product of `direction` with any point of the shape. It still holds if
// the direction's numbers have been rounded twice.
pub fn Outline.reach(self, direction: Point) -> F64 {
  Point { x, y } = direction
  (edge, out, along) = if x.abs() >= y.abs() {
    if x > 0.0 { (0, x, y) } else { (2, -x, -y) }
  } else {
    if y > 0.0 { (1, y, -x) } else { (3, -y, x) }
  }

  if out == 0.0 { return 0.0 }

  // The direction is a mix of two sides' directions, so the same mix of their reaches bounds its
  // own.
  position = (along / out + 1.0) * F64(per_edge) / 2.0
  before = position.to_int_clamped(0, per_edge - 1)
  share = position - F64(before)
  side = edge * per_edge + before
  out * (@reaches[side] * (1.0 - share) + @reaches[(side + 1) % sides] * share + rounding)
}
