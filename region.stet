// A copy that the window shows, and how to get from it to the copies that it holds.

part of search

// Floats take over when a region's size and position are below 2^float_bits pixels.
const float_bits = 25

// Where a copy is. One that's too large for floats has the exact map from the whole shape to its
// pixels. That's behind a pointer, so that the far more common kind stays small.
pub type Sighting = huge(Frozen<ExactAffine>) | placed(Placement)

// A copy whose circle touches the window.
pub data Region { seen: Sighting, lineage: Lineage }

pub fn Region.is_huge(self) -> Bool { @seen is :huge(_) }

pub fn Region.placement(self) -> Placement {
  proved require not @is_huge()

  :placed(placed) = @seen else panic("it isn't huge")
  placed
}

pub fn Region.circle(self) -> Circle {
  proved require not @is_huge()

  @placement().circle()
}

// Returns the whole shape, unless its circle misses the window.
fn Region.whole(shape: Shape, view: View) -> Region? {
  Region { seen: try sight_whole(shape, view), lineage: Lineage {} }
}

// Returns the copy at a position in this one's menu, unless its circle misses the window.
inline fn Region.inner(self, shape: Shape, view: View, choice: Int) -> Region? {
  spec path = @lineage.path() + [shape.menus[@lineage.menu].parts[choice]]

  proved require @is_true(shape, view)
  proved require 0 <= choice < shape.menus[@lineage.menu].parts.size

  claim (result is none) == (sighting(shape, view, path) is none)
  claim if result is some(inner) { inner.is_true(shape, view) and inner.lineage.path() == path }
  claim if result is some(inner) and inner.is_huge() { @is_huge() }

  part = shape.menus[@lineage.menu].parts[choice]
  seen = match @seen {
    :huge(outer) => try sight_part(shape, view, outer, part)
    :placed(outer) => {
      placed = outer.inner(shape.unit_maps[part])
      if not touches(placed.circle(), corner(view)) { return none }
      Sighting.placed(placed)
    }
  }

  Region { seen, lineage: @lineage.child(shape, choice) }
}

// Returns where a copy is, given its exact map, or none if its circle misses the window.
fn sight(shape: Shape, view: View, take to_pixels: ExactAffine) -> Sighting? {
  exact = to_pixels.after(placement.onto(shape.enclosing))
  shift = max((exact.top_bit() else 0) - float_bits, 0)
  placed = Placement(exact, shift)
  if not touches(placed.circle(), corner(view) * F64(1).ldexp(-shift)) { return none }
  if shift == 0 { Sighting.placed(placed) } else { Sighting.huge(Frozen.of(to_pixels)) }
}

// These two are the only ways in to exact arithmetic for `sighting`, since a proof can only name a
// call that might not return if its result is optional.
fn sight_whole(shape: Shape, view: View) -> Sighting? { sight(shape, view, view.to_pixels()) }

fn sight_part(shape: Shape, view: View, outer: ExactAffine, part: Int) -> Sighting? {
  sight(shape, view, outer.after(ExactAffine(shape.parts[part].map)).trimmed(lowest_bit))
}

fn corner(view: View) -> Point { Point(F64(view.width), F64(view.height)) }
