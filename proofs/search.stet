// Lemmas about paths, for the search's proofs.

part of search

proof fn inner_copy_keeps_order(outer: [Int], inner: [Int], other: [Int]) {
  about outer.is_prefix_of(inner), precedes(outer, other)
  claim if outer.is_prefix_of(inner) and precedes(outer, other) { precedes(inner, other) }
}

proof fn order_holds_for_inner_copy(outer: [Int], inner: [Int], other: [Int]) {
  about outer.is_prefix_of(inner), precedes(other, outer)
  claim if outer.is_prefix_of(inner) and precedes(other, outer) { precedes(other, inner) }
}

// The copies that hold a shown copy are allowed too, and aren't missed.
proof fn outer_copy_is_shown(shape: Shape, view: View, path: [Int], depth: Int) {
  require shape.allows(path), sighting(shape, view, path) is not none, 0 <= depth <= path.size
  decreases path.size

  claim shape.allows(path[..depth]) and sighting(shape, view, path[..depth]) is not none

  if depth < path.size {
    outer_copy_is_shown(shape, view, path[..path.size - 1], depth)
  }
}

// A path that goes on past a copy does so by a part in that copy's menu, which isn't missed.
proof fn next_part_is_shown(shape: Shape, view: View, outer: Lineage, path: [Int]) {
  spec depth = outer.path().size

  require outer.is_of(shape), is_shown_inside(shape, view, outer.path(), path)

  claim depth < path.size and (outer.path() + [path[depth]]).is_prefix_of(path)
  claim shape.menus[outer.menu].parts.has(path[depth])
  claim sighting(shape, view, outer.path() + [path[depth]]) is not none

  outer_copy_is_shown(shape, view, path, depth + 1)
}
