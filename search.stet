// Splits a shape into smaller and smaller regions, and keeps only those that reach the window.
//
// A copy's bounding circle lies inside its parent's, so dropping a region that misses the window
// can't lose a smaller one that touches it.
//
// A region that's far larger than the window has to be placed exactly, since the window sees only
// its last digits. From there down, floats are enough, so depth only costs in proportion to itself.

part cursor, region, sighting, proofs/search

import ./exact { ExactAffine }
import ./geometry { Affine, Circle, Point }
import ./lineage { Lineage }
import ./placement { Placement, lowest_bit, touches }
import ./shape { Shape, menu_extends_path }
import ./view { View }

// A step is a look at one copy. A shape whose copies overlap heavily can put more of them in a
// window than would fit in memory, so a search gives up after this many, unless it's given more.
pub const default_max_steps = 10_000_000

pub type SearchProblem = too_many_steps(Int) | too_fine | crowded_edge

SearchProblem is Shown {
  fn text(self) -> Text {
    match self {
      :too_many_steps(limit) => "the search needs more than max_steps, which is {limit}"
      :too_fine =>
        "max_radius has to be above zero and above the rounding error, so zoom in instead"
      :crowded_edge => "a heavy part on the window's edge takes the samples, so moving the window a little may help"
    }
  }
}

pub type Search {
  pub readonly shape: read Shape,
  pub readonly view: read View,
  max_steps: Size,
  pub readonly steps: Int = 0,
}

pub fn Search.new(shape: Shape, view: View, max_steps: Size) -> Search {
  Search { shape, view, max_steps }
}

// Returns the largest regions that floats can place, in the order of their ancestries.
pub fn Search.roots(edit self) -> List<Region> fails SearchProblem {
  // They're real, they hold every copy that's shown, and they're in order.
  claim if succeeds {
    every root in result { root.is_placed(@shape, @view) }
  }

  claim if succeeds {
    every path: List<Int> {
      if is_shown(@shape, @view, path) { covers(result, path) }
    }
  }

  claim if succeeds {
    every j in 0..result.size {
      every i in 0..j { precedes(result[i].lineage.path(), result[j].lineage.path()) }
    }
  }

  var roots = List<Region>(), pending = List<Region>()
  if Region.whole(@shape, @view) is some(whole) { pending.push(whole) }
  prove every path: List<Int> {
    if is_shown(@shape, @view, path) { covers(pending, path) }
  } by {
    outer_copy_is_shown(@shape, @view, path, 0)
  }

  while pending.pop() is some(region) {
    invariant every root in roots { root.is_placed(@shape, @view) }
    invariant every waiting in pending { waiting.is_true(@shape, @view) }
    invariant every path: List<Int> {
      if is_shown(@shape, @view, path) { covers(roots, path) or covers(pending, path) }
    }

    invariant every j in 0..roots.size {
      every i in 0..j { precedes(roots[i].lineage.path(), roots[j].lineage.path()) }
    }

    invariant pops_in_order(pending)
    invariant every root in roots {
      every waiting in pending { precedes(root.lineage.path(), waiting.lineage.path()) }
    }

    if region.is_huge() { @split(region, edit pending) } else { roots.push(region) }
  }

  roots
}

// Pushes each copy in the region that touches the window, from the last part to the first.
pub fn Search.split(edit self, region: Region, edit found: List<Region>) fails SearchProblem {
  spec outer = region.lineage.path()
  spec kept = (old found).size

  proved require region.is_true(@shape, @view)

  // It only adds real copies inside the region, in falling order, and they hold all that's shown.
  claim found.size >= kept and identical(found[..kept], old found)
  claim every i in kept..found.size { found[i].is_true(@shape, @view) }
  claim every i in kept..found.size { region.is_huge() or not found[i].is_huge() }
  claim every i in kept..found.size { outer.is_prefix_of(found[i].lineage.path()) }
  claim every j in kept..found.size {
    every i in kept..j { precedes(found[j].lineage.path(), found[i].lineage.path()) }
  }

  claim if succeeds {
    every path: List<Int> {
      if is_shown_inside(@shape, @view, outer, path) { covers(found, path) }
    }
  }

  menu = @shape.menus[region.lineage.menu]
  @spend(menu.parts.size)

  // The menu has just the parts that may come next, in order, so none is missed or is out of place.
  proof menu_extends_path(@shape, outer, region.lineage.menu)
  for choice, part in reverse menu.parts {
    invariant every i in kept..found.size {
      any done in choice..menu.parts.size { found[i].lineage.path() == outer + [menu.parts[done]] }
    }

    invariant every done in menu.parts[choice..] {
      sighting(@shape, @view, outer + [done]) is none
        or any inner in found { inner.lineage.path() == outer + [done] }
    }

    prove every done in choice + 1..menu.parts.size {
      precedes(outer + [part], outer + [menu.parts[done]])
    }

    if region.inner(@shape, @view, choice) is some(inner) { found.push(inner) }
  }

  prove every path: List<Int> {
    if is_shown_inside(@shape, @view, outer, path) { covers(found, path) }
  } by {
    next_part_is_shown(@shape, @view, region.lineage, path)
  }
}

fn Search.spend(edit self, steps: Size) fails SearchProblem {
  if steps > @max_steps - @steps { fail :too_many_steps(@max_steps) }
  @steps += steps
}
