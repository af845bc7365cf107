// Stores which copy of a shape something is, as the path of parts that leads to it.

import ./listing { Listing, part_in, parts_of, size_of }
import ./shape { Shape, whole_menu }

// A copy's part, and the chain of those that hold it. Copies share the links of their ancestors.
//
// The part fills each position from its parent's depth up to its own. A part that barely shrinks
// is repeated thousands of times in every piece, and that takes just one link.
pub type Link {
  pub readonly part: Int,
  pub readonly depth: Int,
  pub readonly parent: Frozen<Link>?,
}
  claim @depth > depth_of(@parent) >= 0

pub fn depth_of(link: Frozen<Link>?) -> Int { link?.depth else 0 }

// Returns the positions of a chain's parts, from the outermost to the innermost.
pub spec fn path_of(link: Frozen<Link>?) -> [Int] {
  opaque

  claim result.size == depth_of(link)

  last = link else return []
  path_of(last.parent) + repeated(last.part, last.depth - depth_of(last.parent))
}

spec fn repeated(part: Int, count: Int) -> [Int] {
  opaque

  claim result.size == max(count, 0) and every other in result { other == part }

  if count <= 0 { [] } else { repeated(part, count - 1) + [part] }
}

// Returns a chain with one more part at its inner end.
fn longer(link: Frozen<Link>?, part: Int) -> Frozen<Link> {
  claim path_of(result) == path_of(link) + [part]

  parent = if link is some(last) and last.part == part { last.parent } else { link }
  Frozen.of(Link { part, depth: depth_of(link) + 1, parent })
}

// The whole shape has no link.
pub data Lineage {
  link: Frozen<Link>? = none,
  // The menu of the parts that it holds.
  menu: Int = whole_menu,
  // The natural logarithm of its share of the shape's weight.
  log_share: F64 = 0.0,
  // The start of its path, so that those parts can be read without following every link.
  outer_parts: Frozen<Listing>? = none,
}

pub fn Lineage.depth(self) -> Int { depth_of(@link) }

// Returns the part at one position in the path. Past `outer_parts`, it follows each link that's
// further in.
pub fn Lineage.part_at(self, depth: Int) -> Int? {
  claim if @is_consistent() { result == @path().get(depth) }

  if part_in(@outer_parts, depth) is some(part) { return part }
  if not (0 <= depth < @depth()) { return none }

  var link: read Frozen<Link> = try @link
  while link.parent is some(outer) and depth < outer.depth {
    invariant depth < link.depth and path_of(link).get(depth) == @path().get(depth)

    link = outer
  }

  link.part
}

// Returns the same lineage, with all of its path in `outer_parts`.
pub fn Lineage.listed(self) -> Lineage {
  proved require @is_consistent()
  claim identical(result, Lineage { ..self, outer_parts: result.outer_parts })
  claim parts_of(result.outer_parts) == @path()

  var rest = List<Int>()
  start = size_of(@outer_parts)
  for depth in start..@depth() {
    rest.push(@part_at(depth) else panic("the path is that long"))
  }

  Lineage { ..self, outer_parts: listing.extended(@outer_parts, rest) }
}

pub spec fn Lineage.path(self) -> [Int] { path_of(@link) }

// Whether this is a copy that the shape allows, with its true menu.
pub spec fn Lineage.is_of(self, shape: Shape) -> Bool {
  shape.leads_to(@path(), @menu) and @is_consistent()
}

// Whether its outer parts agree with its links.
pub spec fn Lineage.is_consistent(self) -> Bool { parts_of(@outer_parts).is_prefix_of(@path()) }

// Returns the lineage of the copy at a position in this one's menu.
pub fn Lineage.child(self, shape: Shape, choice: Int) -> Lineage {
  proved require @is_of(shape)
  claim result.is_of(shape) and result.path() == @path() + [shape.menus[@menu].parts[choice]]

  menu = shape.menus[@menu]
  part = menu.parts[choice]
  Lineage {
    link: longer(@link, part),
    menu: shape.menu_after[part],
    log_share: @log_share + menu.log_chances[choice],
    outer_parts: @outer_parts,
  }
}
