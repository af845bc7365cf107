// The smallest convex polygon around some points, which are added one at a time. It may be flat, or
// a single point. Coordinates have to be below about 1e90.

import ./geometry { Point }

// The lower chain is kept turned by half a turn, so that it's an upper one too.
pub type Hull { upper: Chain, lower: Chain }

// The corners along the top of a hull, from left to right, and upward where they have the same x.
type Chain { corners: List<Point> } where corners.size > 0

pub fn Hull.new(point: Point) -> Hull {
  Hull { upper: Chain { corners: [point] }, lower: Chain { corners: [-point] } }
}

// Returns the corners, clockwise.
pub fn Hull.corners(self) -> List<Point> {
  var corners = copy @upper.corners
  for i in 1..@lower.corners.size - 1 { corners.push(-@lower.corners[i]) }
  corners
}

// Counts the corners, and the two where the chains meet count twice.
pub fn Hull.size(self) -> Int { @upper.corners.size + @lower.corners.size }

pub fn Hull.has_corner(self, point: Point) -> Bool {
  @upper.has_corner(point) or @lower.has_corner(-point)
}

// Returns how far a point is from the hull, or more than that if its nearest side isn't straight
// above or below it. Rounding can only understate it by a few roundings of the largest coordinate.
pub fn Hull.distance(self, point: Point) -> F64 {
  match (@upper.overshoot(point), @lower.overshoot(-point)) {
    (some(above), some(below)) => min(above, below)
    (some(gap), none) | (none, some(gap)) => gap
    (none, none) => 0.0
  }
}

pub fn Hull.add(edit self, point: Point) {
  @upper.add(point)
  @lower.add(-point)
}

// Returns how many corners come before a point.
fn Chain.position(self, point: Point) -> Int {
  @corners.partition_point(corner => {
    corner.x < point.x or (corner.x == point.x and corner.y < point.y)
  })
}

fn Chain.has_corner(self, point: Point) -> Bool { @corners.get(@position(point)) == point }

// Returns the distance to the side that's below a point, or to the last side that way. It's none if
// the point is under the chain.
fn Chain.overshoot(self, point: Point) -> F64? {
  at = @position(point)
  if @is_over(point, at) { return none }

  end = min(max(at, 1), @corners.size - 1)
  distance_to_side(point, @corners[max(end - 1, 0)], @corners[end])
}

fn Chain.is_over(self, point: Point, at: Int) -> Bool {
  0 < at < @corners.size and is_below(point, @corners[at - 1], @corners[at])
}

fn Chain.add(edit self, point: Point) {
  at = @position(point)
  if @is_over(point, at) or @corners.get(at) == point { return }

  // The corners from `start` up to `end` are no longer corners.
  var start = at, end = at
  while start > 1 and not is_below(point, @corners[start - 2], @corners[start - 1]) { start -= 1 }
  while end < @corners.size - 1 and not is_below(point, @corners[end], @corners[end + 1]) {
    end += 1
  }

  if start == end { return @corners.insert(at, point) }
  @corners[start] = point
  @corners.remove_range(start + 1, end)
}

// An upright line's points can end up 1e-320 apart in x. This keeps their products from
// underflowing.
const magnifier = F64(1).ldexp(400)

// Whether a point is strictly below the line through two others.
fn is_below(point: Point, left: Point, right: Point) -> Bool {
  side = (right - left) * magnifier
  side.x * (point.y - left.y) < side.y * (point.x - left.x)
}

fn distance_to_side(point: Point, start: Point, end: Point) -> F64 {
  side = end - start
  offset = point - start
  along = offset.dot(side)
  square = side.dot(side)
  gap = offset
    - side * if along <= 0.0 { 0.0 } else if along < square { along / square } else { 1.0 }
  gap.dot(gap).sqrt()
}
