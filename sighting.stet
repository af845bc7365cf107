// Says where a single copy is in the window, with no search. The search is proved against this.

part of search

// Follows a path from the whole shape inward, and tests each circle on the way against the window.
// It's none if one of them misses.
pub spec fn sighting(shape: Shape, view: View, path: [Int]) -> Sighting? {
  opaque

  part = path.last() else return sight_whole(shape, view)
  if not (0 <= part < shape.parts.size and part < shape.unit_maps.size) { return none }
  match try sighting(shape, view, path[..path.size - 1]) {
    :huge(outer) => sight_part(shape, view, outer, part)
    :placed(outer) => {
      inner = outer.inner(shape.unit_maps[part])
      if touches(inner.circle(), Point(F64(view.width), F64(view.height))) {
        Sighting.placed(inner)
      } else {
        none
      }
    }
  }
}

// Returns the circle of a copy that the restrictions allow and the window shows, unless it's huge.
pub spec fn shown_circle(shape: Shape, view: View, path: [Int]) -> Circle? {
  if shape.allows(path) and sighting(shape, view, path) is some(:placed(placed)) {
    placed.circle()
  } else {
    none
  }
}

spec fn is_shown(shape: Shape, view: View, path: [Int]) -> Bool {
  shown_circle(shape, view, path) is not none
}

spec fn is_shown_inside(shape: Shape, view: View, outer: [Int], path: [Int]) -> Bool {
  is_shown(shape, view, path) and outer.is_prefix_of(path) and path != outer
}

// Whether the region is a copy that the window shows, and is where its path says.
pub spec fn Region.is_true(self, shape: Shape, view: View) -> Bool {
  @lineage.is_of(shape) and identical(sighting(shape, view, @lineage.path()), some(@seen))
}

// Whether it's true, and floats can place it.
pub spec fn Region.is_placed(self, shape: Shape, view: View) -> Bool {
  @is_true(shape, view) and not @is_huge()
}

// Whether the copy at the end of a path is one of the regions, or is inside one.
pub spec fn covers(regions: [Region], path: [Int]) -> Bool {
  any region in regions { region.lineage.path().is_prefix_of(path) }
}

// Whether two paths part ways, and `a` has the earlier part where they do. So neither copy is
// inside the other.
pub spec fn precedes(a: [Int], b: [Int]) -> Bool {
  opaque

  any depth in 0..min(a.size, b.size) { a[..depth] == b[..depth] and a[depth] < b[depth] }
}

// Whether popping the regions gives them in the order of their paths.
pub spec fn pops_in_order(regions: [Region]) -> Bool {
  every j in 0..regions.size {
    every i in 0..j {
      precedes(regions[j].lineage.path(), regions[i].lineage.path())
    }
  }
}
