// Splits a shape into smaller and smaller regions, and keeps only those that reach the window.
//
// A copy's bounding circle lies inside its parent's, so dropping a region that misses the window
// can't lose a smaller one that touches it.
//
// A region that's far larger than the window has to be placed exactly, since the window sees only
// its last digits. From there down, floats are enough, so depth only costs in proportion to itself.

part cursor, sighting, proofs/search

import ./exact { ExactAffine }
import ./geometry { Affine, Circle, Point }
import ./lineage { Lineage }
import ./placement { Placement, lowest_bit, touches }
import ./shape { Shape, menu_extends_path }
import ./view { View }

// A step is a look at one copy. A shape whose copies overlap heavily can put more of them in a
// window than would fit in memory, so a search gives up after this many, unless it's given more.
pub const default_max_steps = 10_000_000

// Floats take over when a region's size and position are below 2^float_bits pixels.
const float_bits = 25

pub type SearchProblem = too_many_steps(Int) | too_fine | crowded_edge

SearchProblem is Shown {
  fn text(self) -> Text {
    match self {
      :too_many_steps(limit) => "the search needs more than max_steps, which is {limit}"
      :too_fine =>
        "max_radius has to be above zero and above the rounding error, so zoom in instead"
      :crowded_edge => "a heavy part on the window's edge takes the samples, so moving the window a little may help"
    }
  }
}

// A copy whose circle touches the window.
pub data Region { placement: Placement, circle: Circle, lineage: Lineage }

// Where a copy is, whose circle touches the window. One that's too large for floats has the exact
// map from the whole shape to its pixels.
pub type Sighting = huge(ExactAffine) | placed(Placement)

// Returns where a copy is, given its exact map, or none if its circle misses the window.
fn sight(shape: Shape, view: View, take to_pixels: ExactAffine) -> Sighting? {
  exact = to_pixels.after(placement.onto(shape.enclosing))
  shift = max((exact.top_bit() else 0) - float_bits, 0)
  placed = Placement(exact, shift)
  if not touches(placed.circle(), corner(view) * F64(1).ldexp(-shift)) { return none }
  if shift == 0 { Sighting.placed(placed) } else { Sighting.huge(to_pixels) }
}

// These two are the only ways in to exact arithmetic for `sighting`, since a proof can only name a
// call that might not return if its result is optional.
fn sight_whole(shape: Shape, view: View) -> Sighting? { sight(shape, view, view.to_pixels()) }

fn sight_part(shape: Shape, view: View, outer: ExactAffine, part: Int) -> Sighting? {
  sight(shape, view, outer.after(ExactAffine(shape.parts[part].map)).trimmed(lowest_bit))
}

pub type Search {
  pub readonly shape: read Shape,
  pub readonly view: read View,
  max_steps: Size,
  pub readonly steps: Int = 0,
}

pub fn Search.new(shape: Shape, view: View, max_steps: Size) -> Search {
  Search { shape, view, max_steps }
}

// Returns the largest regions that floats can place, in the order of their ancestries.
pub fn Search.roots(edit self) -> List<Region> fails SearchProblem {
  // They're real, they hold every copy that's shown, and they're in order.
  claim if succeeds {
    every root in result { root.is_true(@shape, @view) }
  }

  claim if succeeds {
    every path: List<Int> {
      if is_shown(@shape, @view, path) { covers(result, path) }
    }
  }

  claim if succeeds {
    every j in 0..result.size {
      every i in 0..j { precedes(result[i].lineage.path(), result[j].lineage.path()) }
    }
  }

  var roots = List<Region>(), pending = List<(Sighting, Lineage)>()
  if sight_whole(@shape, @view) is some(seen) { pending.push((seen, Lineage {})) }
  prove every path: List<Int> {
    if is_shown(@shape, @view, path) { awaits(pending, path) }
  } by {
    outer_copy_is_shown(@shape, @view, path, 0)
  }

  while pending.pop() is some((seen, lineage)) {
    invariant every root in roots { root.is_true(@shape, @view) }
    invariant every waiting in pending { is_waiting(@shape, @view, waiting.0, waiting.1) }
    invariant every path: List<Int> {
      if is_shown(@shape, @view, path) { covers(roots, path) or awaits(pending, path) }
    }

    invariant every j in 0..roots.size {
      every i in 0..j { precedes(roots[i].lineage.path(), roots[j].lineage.path()) }
    }

    invariant every j in 0..pending.size {
      every i in 0..j { precedes(pending[j].1.path(), pending[i].1.path()) }
    }

    invariant every root in roots {
      every waiting in pending { precedes(root.lineage.path(), waiting.1.path()) }
    }

    match seen {
      :placed(placed) => roots.push(Region { placement: placed, circle: placed.circle(), lineage })
      :huge(to_pixels) => @split_huge(to_pixels, lineage, edit pending)
    }
  }

  roots
}

// Does what `split` does, for a copy that's too large for floats.
fn Search.split_huge(
  edit self,
  to_pixels: ExactAffine,
  lineage: Lineage,
  edit found: List<(Sighting, Lineage)>,
) fails SearchProblem {
  spec outer = lineage.path()
  spec kept = (old found).size

  proved require is_waiting(@shape, @view, :huge(to_pixels), lineage)

  claim found.size >= kept and identical(found[..kept], old found)
  claim every i in kept..found.size { is_waiting(@shape, @view, found[i].0, found[i].1) }
  claim every i in kept..found.size { outer.is_prefix_of(found[i].1.path()) }
  claim every j in kept..found.size {
    every i in kept..j { precedes(found[j].1.path(), found[i].1.path()) }
  }

  claim if succeeds {
    every path: List<Int> {
      if is_shown_inside(@shape, @view, outer, path) { awaits(found, path) }
    }
  }

  menu = @shape.menus[lineage.menu]
  @spend(menu.parts.size)
  for choice, part in reverse menu.parts {
    invariant found.size >= kept and identical(found[..kept], old found)
    invariant every i in kept..found.size { is_waiting(@shape, @view, found[i].0, found[i].1) }
    invariant every i in kept..found.size {
      any done in choice..menu.parts.size { found[i].1.path() == outer + [menu.parts[done]] }
    }

    invariant every j in kept..found.size {
      every i in kept..j { precedes(found[j].1.path(), found[i].1.path()) }
    }

    invariant every done in menu.parts[choice..] {
      sighting(@shape, @view, outer + [done]) is none
        or any inner in found { inner.1.path() == outer + [done] }
    }

    prove every done in choice + 1..menu.parts.size {
      precedes(outer + [part], outer + [menu.parts[done]])
    } by {
      parts_are_in_order(outer, part, menu.parts[done])
    }

    if sight_part(@shape, @view, to_pixels, part) is some(seen) {
      found.push((seen, lineage.child(@shape, choice)))
    }
  }

  prove every path: List<Int> {
    if is_shown_inside(@shape, @view, outer, path) { awaits(found, path) }
  } by {
    next_part_is_shown(@shape, @view, lineage, path)
  }
}

// Pushes each copy in the region that touches the window, from the last part to the first.
pub fn Search.split(edit self, region: Region, edit found: List<Region>) fails SearchProblem {
  spec outer = region.lineage.path()
  spec kept = (old found).size

  proved require region.is_true(@shape, @view)

  // It only adds real copies inside the region, in falling order, and they hold all that's shown.
  claim found.size >= kept and identical(found[..kept], old found)
  claim every i in kept..found.size { found[i].is_true(@shape, @view) }
  claim every i in kept..found.size { outer.is_prefix_of(found[i].lineage.path()) }
  claim every j in kept..found.size {
    every i in kept..j { precedes(found[j].lineage.path(), found[i].lineage.path()) }
  }

  claim if succeeds {
    every path: List<Int> {
      if is_shown_inside(@shape, @view, outer, path) { covers(found, path) }
    }
  }

  menu = @shape.menus[region.lineage.menu]
  @spend(menu.parts.size)
  proof menu_extends_path(@shape, outer, region.lineage.menu)
  for choice, part in reverse menu.parts {
    invariant found.size >= kept and identical(found[..kept], old found)
    invariant every i in kept..found.size { found[i].is_true(@shape, @view) }
    invariant every i in kept..found.size {
      any done in choice..menu.parts.size { found[i].lineage.path() == outer + [menu.parts[done]] }
    }

    invariant every j in kept..found.size {
      every i in kept..j { precedes(found[j].lineage.path(), found[i].lineage.path()) }
    }

    invariant every done in menu.parts[choice..] {
      sighting(@shape, @view, outer + [done]) is none
        or any inner in found { inner.lineage.path() == outer + [done] }
    }

    prove every done in choice + 1..menu.parts.size {
      precedes(outer + [part], outer + [menu.parts[done]])
    } by {
      parts_are_in_order(outer, part, menu.parts[done])
    }

    placed = region.placement.inner(@shape.steps[part])
    circle = placed.circle()
    if touches(circle, corner(@view)) {
      found.push(Region {
        placement: placed,
        circle,
        lineage: region.lineage.child(@shape, choice),
      })
    }
  }

  prove every path: List<Int> {
    if is_shown_inside(@shape, @view, outer, path) { covers(found, path) }
  } by {
    next_part_is_shown(@shape, @view, region.lineage, path)
  }
}

fn corner(view: View) -> Point { Point(F64(view.width), F64(view.height)) }

fn Search.spend(edit self, steps: Size) fails SearchProblem {
  if steps > @max_steps - @steps { fail :too_many_steps(@max_steps) }
  @steps += steps
}
