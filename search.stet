// Splits a shape into smaller and smaller regions, and keeps only those that reach the window.
//
// A copy's bounding circle lies inside its parent's, so dropping a region that misses the window
// can't lose a smaller one that touches it.
//
// A region that's far larger than the window has to be placed exactly, since the window sees only
// its last digits. From there down, floats are enough, so depth only costs in proportion to itself.

import ./exact { ExactAffine }
import ./geometry { Affine, Circle, Point }
import ./placement { Placement, lowest_bit, touches }
import ./shape { Shape, menu_extends_path, whole_menu }
import ./view { View }

// A step is a look at one copy. A shape whose copies overlap heavily can put more of them in a
// window than would fit in memory, so a search gives up after this many, unless it's given more.
pub const default_max_steps = 10_000_000

// Floats take over when a region's size and position are below 2^float_bits pixels.
const float_bits = 25

pub type SearchProblem = too_many_steps(Int) | too_fine

SearchProblem is Shown {
  fn text(self) -> Text {
    match self {
      :too_many_steps(limit) => "the search needs more than max_steps, which is {limit}"
      :too_fine =>
        "max_radius has to be above zero and above the rounding error, so zoom in instead"
    }
  }
}

// A region's part, and the chain of those that hold it. Regions share the links of their ancestors.
pub data Link { part: Int, depth: Int, parent: Frozen<Link>? }

// Returns the positions of a chain's parts, from the outermost to the innermost.
pub spec fn path_of(link: Frozen<Link>?) -> [Int] {
  if link is some(last) { path_of(last.parent) + [last.part] } else { [] }
}

// Which copy a region is. The whole shape has no link.
pub data Lineage {
  link: Frozen<Link>? = none,
  // The menu of the parts that it holds.
  menu: Int = whole_menu,
  // The natural logarithm of its share of the shape's weight.
  log_share: F64 = 0.0,
}

pub fn Lineage.depth(self) -> Int { @link?.depth else 0 }

pub spec fn Lineage.path(self) -> [Int] { path_of(@link) }

// Whether this is a copy that the shape allows, with its true menu and depth.
pub spec fn Lineage.is_of(self, shape: Shape) -> Bool {
  shape.leads_to(@path(), @menu) and @depth() == @path().size
}

// Returns the lineage of the copy at a position in this one's menu.
fn Lineage.child(self, shape: Shape, choice: Int) -> Lineage {
  proved require @is_of(shape)
  claim result.is_of(shape) and result.path() == @path() + [shape.menus[@menu].parts[choice]]

  proof menu_extends_path(shape, @path(), @menu)
  menu = shape.menus[@menu]
  part = menu.parts[choice]
  Lineage {
    link: Frozen.of(Link { part, depth: @depth() + 1, parent: @link }),
    menu: shape.menu_after[part],
    log_share: @log_share + menu.log_chances[choice],
  }
}

// A copy whose circle touches the window.
pub data Region { placement: Placement, circle: Circle, lineage: Lineage }

pub type Search {
  pub readonly shape: read Shape,
  pub readonly view: read View,
  max_steps: Size,
  pub readonly steps: Int = 0,
}

pub fn Search.new(shape: Shape, view: View, max_steps: Size) -> Search {
  Search { shape, view, max_steps }
}

// Returns the largest regions that floats can place, in the order of their ancestries.
pub fn Search.roots(edit self) -> List<Region> fails SearchProblem {
  claim if succeeds {
    every root in result { root.lineage.is_of(@shape) }
  }

  onto_bounds = placement.onto(@shape.bounds)
  var roots = List<Region>()
  var pending: List<(ExactAffine, Lineage)> = [(@view.to_pixels(), Lineage {})]
  while pending.pop() is some((to_pixels, lineage)) {
    invariant every root in roots { root.lineage.is_of(@shape) }
    invariant every waiting in pending { waiting.1.is_of(@shape) }

    exact = to_pixels.after(onto_bounds)
    shift = max((exact.top_bit() else 0) - float_bits, 0)
    placed = Placement(exact, shift)
    if not touches(placed.circle(), @corner() * F64(1).ldexp(-shift)) { continue }
    if shift == 0 {
      roots.push(Region { placement: placed, circle: placed.circle(), lineage })
      continue
    }

    menu = @shape.menus[lineage.menu]
    @spend(menu.parts.size)
    for choice, part in reverse menu.parts {
      inner = to_pixels.after(ExactAffine(@shape.parts[part].map)).trimmed(lowest_bit)
      pending.push((inner, lineage.child(@shape, choice)))
    }
  }

  roots
}

// Pushes each copy in the region that touches the window, from the last part to the first.
pub fn Search.split(edit self, region: Region, edit found: List<Region>) fails SearchProblem {
  proved require region.lineage.is_of(@shape)
  claim if every other in old found { other.lineage.is_of(@shape) } {
    every other in found { other.lineage.is_of(@shape) }
  }

  menu = @shape.menus[region.lineage.menu]
  @spend(menu.parts.size)
  for choice, part in reverse menu.parts {
    placed = region.placement.inner(@shape.steps[part])
    circle = placed.circle()
    if touches(circle, @corner()) {
      found.push(Region {
        placement: placed,
        circle,
        lineage: region.lineage.child(@shape, choice),
      })
    }
  }
}

fn Search.corner(self) -> Point { Point(F64(@view.width), F64(@view.height)) }

fn Search.spend(edit self, steps: Size) fails SearchProblem {
  if steps > @max_steps - @steps { fail :too_many_steps(@max_steps) }
  @steps += steps
}
