// Finds `shape.bounds`, which is a circle that fits a shape snugly.
//
// Each menu gets a hull around points of its own parts. A corner's copies are points of the shape
// too, so they're added until none is further from its hull than `spare` times the share by which
// its part shrinks. Then each part takes all that's within `spare` of one hull to within `spare` of
// the next, so the shape is within `spare` of the whole menu's. And since the corners are on the
// shape, no circle around it is smaller than the one around them.

import random
import ./enclosing { circle_around }
import ./geometry { Circle, Point, rounded_up, rounding, underflow }
import ./hull { Hull }
import ./placement
import ./recipe { Recipe }
import ./shape { whole_menu }

// A unit of work is one halving in a search among a hull's corners, and this many take about a
// second. It's work that's counted, and not time, so that the same parts give the same circle.
const most_work = 200_000_000

// Whether the shape fits a row of README.md's table, and so is promised a snug circle. Each row has
// room for the rounding in `stretch`.
fn is_promised(recipe: Recipe) -> Bool {
  links = recipe.menus.sum(menu => menu.parts.size)
  [(0.99, 100), (0.9, 5000), (0.5, 50_000)].any(((most_stretch, most_links)) => {
    links <= most_links and recipe.maps.all(map => map.stretch() <= most_stretch + 1e-12)
  })
}

// Returns a circle that holds the shape. It's `enclosing` if no smaller one is found.
pub fn snug_circle(recipe: Recipe, enclosing: Circle) -> Circle {
  claim identical(result, enclosing)
    or (result.center.is_finite() and underflow <= result.radius < enclosing.radius)

  unit = centered_on_shape(recipe, enclosing)
  in_unit = recipe.in_unit(unit)
  var growth = grown(in_unit) else return enclosing
  corners = growth.hulls[whole_menu].corners()
  center = unit.center + middle(corners) * unit.radius
  if not center.is_finite() { return enclosing }

  // The center has been rounded, which matters for a small shape that's far from the origin.
  rounded = placement.unit_point(center, unit)
  reach = (farthest(corners, rounded) - rounded).length() + growth.margin()
  radius = rounded_up(reach * unit.radius)
  if underflow <= radius < enclosing.radius { Circle { center, radius } } else { enclosing }
}

// Returns the finished hulls, or none if that's too much work.
fn grown(recipe: Recipe) -> Growth? {
  claim if is_promised(recipe) { result is not none }
  claim if result is some(growth) { growth.is_finished }

  var order = List.filled_by(recipe.maps.size, part => part)
  var growth = Growth(recipe, order)
  growth.grow(limit: most_work)
  if growth.is_finished { return growth }
  if not is_promised(recipe) { return none }

  // If each part is beside the last, each copy pokes just past the last, and a hull gets far more
  // corners than it needs. Shuffling is kept for a second try, since it would shift every circle a
  // little, and with it the pixels of a picture that only a piece's circle touches.
  var rng = random.new(0)
  rng.shuffle(edit order)
  growth = Growth(recipe, order)
  growth.grow(limit: none)
  growth
}

// A shape can be 1e14 times smaller than its enclosing circle, and then floats can only measure it
// from one of its own points. Finding that point rounds too, though far less with each round.
fn centered_on_shape(recipe: Recipe, enclosing: Circle) -> Circle {
  var unit = enclosing
  for _ in 0..3 {
    point = recipe.in_unit(unit).first_points()[whole_menu]
    center = unit.center + point * unit.radius
    if center.is_finite() { unit.center = center }
  }

  unit
}

// Returns the center of close to the smallest circle around some points. Only a few of them decide
// it, so the one that's furthest out is added to those until they're all inside.
fn middle(points: [Point]) -> Point {
  var deciding: List<Point> = [points[0]]
  loop {
    around = circle_around(deciding) else panic("the points are near the unit circle")
    point = farthest(points, around.center)
    if (point - around.center).length() <= around.radius * 1.0001 { return around.center }
    deciding.push(point)
  }
}

fn farthest(points: [Point], from: Point) -> Point {
  points.max_by(point => (point - from).length()) else panic("there's always a point")
}

// A corner whose copies have yet to be tested, and how far it moved its hull.
type Corner { menu: Int, point: Point, gain: F64 }

// If parts barely shrink, hulls grow in many small moves. Taking the largest first skips most.
fn has_more_gain(a: Corner, b: Corner) -> Bool { a.gain > b.gain }

type Growth {
  recipe: read Recipe,
  // For each part, the least share of its length that any line loses.
  shrinkages: List<F64>,
  // For each part, the menus that have it.
  holders: List<List<Int>>,
  // For each menu, the parts that it follows.
  leaders: List<List<Int>>,
  hulls: List<Hull>,
  pending: Heap<Corner>,
  // How far the furthest corner is from the origin.
  extent: F64,
  work: Int = 0,
  is_finished: Bool = false,
}

// `order` has each part's position, in the order that their copies are to be tested.
fn Growth.new(recipe: Recipe, order: [Int]) -> Growth {
  points = recipe.first_points()
  var growth = Growth {
    recipe,
    shrinkages: recipe.maps.map(map => 1.0 - map.stretch()),
    holders: List.filled(recipe.maps.size, List<Int>()),
    leaders: List.filled(recipe.menus.size, List<Int>()),
    hulls: points.map(point => Hull(point)),
    pending: Heap(),
    extent: farthest(points, Point(0, 0)).length(),
  }

  for part in order { growth.leaders[recipe.menu_after[part]].push(part) }
  for at, menu in recipe.menus {
    for part in menu.parts { growth.holders[part].push(at) }

    // A part that barely shrinks could take any number of moves to get near its fixed point.
    for part in copy growth.leaders[at] {
      if growth.holders[part].last() == at {
        _ = growth.offer(at, part, recipe.maps[part].fixed_point())
      }
    }
  }

  growth
}

// The origin is on the shape, so this is from 0.5% to 1% of the smallest circle's radius.
fn Growth.spare(self) -> F64 { @extent / 200.0 }

// Bounds the error of copying a corner and measuring that copy's distance from a hull.
fn Growth.error(self) -> F64 { rounding * @extent + underflow }

// Returns how far from a hull a part's copy of a corner may seem to be, without being added.
fn Growth.allowance(self, part: Int) -> F64 { max(@spare() * @shrinkages[part], @error()) }

// Returns a bound on how far the shape is from the whole menu's hull, once that's finished.
fn Growth.margin(edit self) -> F64 {
  gaps = List.filled_by(@recipe.maps.size, part => @allowance(part) + @error())
  var widest = 0.0
  for part, gap in gaps { widest = max(widest, rounded_up(gap / @shrinkages[part])) }

  // That's wider than `spare` if a part shrinks so little that rounding could build up in it. It
  // can't unless the part is repeated, which shows in the margins that each menu's parts pass on.
  var margins = List.filled(@recipe.menus.size, widest)
  while margins[whole_menu] > 1.1 * @spare() and @work <= most_work {
    narrower = List.filled_by(@recipe.menus.size, at => {
      var margin = 0.0
      for part in @recipe.menus[at].parts {
        inner = margins[@recipe.menu_after[part]]
        margin = max(margin, gaps[part] + @recipe.maps[part].stretch() * inner)
      }

      min(margins[at], rounded_up(margin))
    })

    if narrower == margins { break }
    margins = narrower
    @work += @recipe.menus.sum(menu => 8 + menu.parts.size)
  }

  margins[whole_menu]
}

// Grows the hulls until every copy of every corner is within its allowance, or until that has
// taken more work than a limit.
fn Growth.grow(edit self, limit: Int?) {
  claim @is_finished or limit is not none

  // The last round adds nothing, so it checks the final hulls however they were found.
  while not @is_finished {
    for menu in 0..@hulls.size {
      for point in @hulls[menu].corners() {
        @pending.push(Corner { menu, point, gain: 0.0 }, has_more_gain)
      }
    }

    var has_grown = false, room = 0
    while @pending.pop(has_more_gain) is some(corner) {
      if not @hulls[corner.menu].has_corner(corner.point) { continue }
      if @offer_copies(corner) { has_grown = true }
      if limit is some(most) and @work > most { return }

      // Corners that have been overtaken would otherwise pile up by the million.
      if @pending.size > room {
        @pending.retain(other => @hulls[other.menu].has_corner(other.point), has_more_gain)
        room = 4 * @pending.size + 64
      }
    }

    @is_finished = not has_grown
  }
}

// Offers each copy of a corner to the hulls that should hold it, and returns whether any grew.
fn Growth.offer_copies(edit self, corner: Corner) -> Bool {
  var has_grown = false
  for i in 0..@leaders[corner.menu].size {
    part = @leaders[corner.menu][i]
    point = @recipe.maps[part].apply(corner.point)
    for j in 0..@holders[part].size {
      if @offer(@holders[part][j], part, point) { has_grown = true }
    }
  }

  has_grown
}

// Adds a point of a part to a menu's hull, unless it's near enough already. Returns whether it did.
fn Growth.offer(edit self, menu: Int, part: Int, point: Point) -> Bool {
  size = @hulls[menu].size()
  @work += size.bit_width()
  gain = @hulls[menu].distance(point)
  if gain <= @allowance(part) { return false }

  // A new corner takes several more searches, and moves those that come after it.
  @work += 8 * size.bit_width() + size / 128
  @hulls[menu].add(point)
  @extent = max(@extent, point.length())
  @pending.push(Corner { menu, point, gain }, has_more_gain)
  true
}
