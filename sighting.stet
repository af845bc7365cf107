// Says where a single copy is in the window, with no search. The search is proved against this.

part of search

// Follows a path from the whole shape inward, and tests each circle on the way against the window.
// It's none if one of them misses.
pub spec fn sighting(shape: Shape, view: View, path: [Int]) -> Sighting? {
  opaque

  part = path.last() else return sight_whole(shape, view)
  if not (0 <= part < shape.parts.size and part < shape.steps.size) { return none }
  match try sighting(shape, view, path[..path.size - 1]) {
    :huge(outer) => sight_part(shape, view, outer, part)
    :placed(outer) => {
      inner = outer.inner(shape.steps[part])
      if touches(inner.circle(), Point(F64(view.width), F64(view.height))) {
        Sighting.placed(inner)
      } else {
        none
      }
    }
  }
}

// Returns the circle of a copy that the restrictions allow and the window shows, unless it's huge.
pub spec fn shown_circle(shape: Shape, view: View, path: [Int]) -> Circle? {
  if shape.allows(path) and sighting(shape, view, path) is some(:placed(placed)) {
    placed.circle()
  } else {
    none
  }
}

// Whether the region is a copy that the window shows, and is where its path says.
pub spec fn Region.is_true(self, shape: Shape, view: View) -> Bool {
  @lineage.is_of(shape)
    and identical(sighting(shape, view, @lineage.path()), some(Sighting.placed(@placement)))
    and identical(@circle, @placement.circle())
}

// Whether the copy at the end of a path is one of the regions, or is inside one.
pub spec fn covers(regions: [Region], path: [Int]) -> Bool {
  any region in regions { region.lineage.path().is_prefix_of(path) }
}

// Whether two paths part ways, and `a` has the earlier part where they do. So neither copy is
// inside the other.
pub spec fn precedes(a: [Int], b: [Int]) -> Bool {
  opaque

  any depth in 0..min(a.size, b.size) { a[..depth] == b[..depth] and a[depth] < b[depth] }
}

// Whether popping the regions gives them in the order of their paths.
pub spec fn pops_in_order(regions: [Region]) -> Bool {
  every j in 0..regions.size {
    every i in 0..j {
      precedes(regions[j].lineage.path(), regions[i].lineage.path())
    }
  }
}

proof fn inner_copy_keeps_order(outer: [Int], inner: [Int], other: [Int]) {
  about outer.is_prefix_of(inner), precedes(outer, other)
  claim if outer.is_prefix_of(inner) and precedes(outer, other) { precedes(inner, other) }
}

proof fn order_holds_for_inner_copy(outer: [Int], inner: [Int], other: [Int]) {
  about outer.is_prefix_of(inner), precedes(other, outer)
  claim if outer.is_prefix_of(inner) and precedes(other, outer) { precedes(other, inner) }
}

proof fn parts_are_in_order(outer: [Int], first: Int, second: Int) {
  claim if first < second { precedes(outer + [first], outer + [second]) }
}

// The copies that hold a shown copy are allowed too, and aren't missed.
proof fn outer_copy_is_shown(shape: Shape, view: View, path: [Int], depth: Int) {
  require shape.allows(path), sighting(shape, view, path) is not none, 0 <= depth <= path.size
  decreases path.size

  claim shape.allows(path[..depth]) and sighting(shape, view, path[..depth]) is not none

  if depth < path.size {
    outer_copy_is_shown(shape, view, path[..path.size - 1], depth)
  }
}

// A path that goes on past a copy does so by a part in that copy's menu, which isn't missed.
proof fn next_part_is_shown(shape: Shape, view: View, outer: Lineage, path: [Int]) {
  spec depth = outer.path().size

  require outer.is_of(shape), shown_circle(shape, view, path) is not none
  require outer.path().is_prefix_of(path), path != outer.path()

  claim depth < path.size and (outer.path() + [path[depth]]).is_prefix_of(path)
  claim shape.menus[outer.menu].parts.has(path[depth])
  claim sighting(shape, view, outer.path() + [path[depth]]) is not none

  outer_copy_is_shown(shape, view, path, depth + 1)
}

spec fn is_waiting(shape: Shape, view: View, seen: Sighting, lineage: Lineage) -> Bool {
  lineage.is_of(shape) and identical(sighting(shape, view, lineage.path()), some(seen))
}

spec fn awaits(pending: [(Sighting, Lineage)], path: [Int]) -> Bool {
  any waiting in pending { waiting.1.path().is_prefix_of(path) }
}
