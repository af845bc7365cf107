// A shape, as the checked list of the smaller copies that it's made of.

part framing, pieces

import ./bounds { snug_circle }
import ./enclosing { enclosing_circle }
import ./exact { Exact, ExactAffine, ExactPoint }
import ./geometry { Affine, Circle, Point, square }
import ./lineage { Lineage, depth_of, path_of }
import ./lottery { Lottery }
import ./placement
import ./recipe { Recipe }
import ./search {
  Region, Search, SearchProblem, covers, default_max_steps, pops_in_order, precedes, shown_circle,
}
import ./view { Side, View }

// One of the smaller copies.
pub data Part {
  name: Text,
  // Takes the whole shape to this copy.
  map: Affine,
  // The parts that this one holds copies of, which are those that may come next in an ancestry. By
  // default that's all of them.
  followed_by: List<Text>? = none,
  // How dense this copy is drawn: among the parts that may come next, each gets samples in
  // proportion to its weight. By default it's the share of area that the map keeps.
  weight: F64? = none,
}

// A thin or flat copy counts as a quarter as wide as it's long, so that a fern's stem still shows.
fn Part.log_weight(self) -> F64 {
  area = (@map.xx * @map.yy - @map.xy * @map.yx).abs()
  (@weight else max(area, @map.stretch().powi(2) / 4.0)).ln()
}

// Whether the user lets `next` come right after this part in an ancestry.
internal spec fn Part.allows(self, next: Part) -> Bool {
  if @followed_by is some(names) { names.has(next.name) } else { true }
}

// A case that holds one name holds that of the part at fault.
pub type ShapeProblem =
  | no_parts
  | not_finite(Text)
  | does_not_shrink(Text)
  | bad_weight(Text)
  | repeated_name(Text)
  | unknown_follower(name: Text, follower: Text)
  | dead_end(Text)
  | too_large

ShapeProblem is Shown {
  fn text(self) -> Text {
    match self {
      :no_parts => "a shape needs at least one part"
      :not_finite(name) => "the map of {name} has a number that isn't finite"
      :does_not_shrink(name) => "the map of {name} doesn't shrink in every direction"
      :bad_weight(name) => "the weight of {name} has to be finite and above zero"
      :repeated_name(name) => "more than one part is named {name}"
      :unknown_follower(name, follower) => "{name} is followed by {follower}, which isn't a part"
      :dead_end(name) => "nothing may follow {name}, so it would be empty"
      :too_large => "the shape is too large for floats"
    }
  }
}

// The positions of the parts that may come next, in order. Parts that allow the same ones share a
// menu, so a shape without restrictions has only one.
internal data Menu {
  parts: List<Int>,
  // Chooses a position in `parts`, by their weights.
  lottery: Lottery,
  // The natural logarithm of the chance that each is chosen.
  log_chances: List<F64>,
}

fn Menu.new(take allowed: List<Int>, parts: [Part]) -> Menu {
  claim result.parts == old allowed

  log_weights = allowed.map(i => parts[i].log_weight())
  lottery = Lottery(log_weights)
  Menu {
    parts: allowed,
    log_chances: log_weights.map(weight => weight - lottery.log_total),
    lottery,
  }
}

// Whether a menu has just the parts that may come after `last`, or all of them if that's none. Each
// is there once, and they're in order.
internal spec fn lists_followers(menu: [Int], parts: [Part], last: Part?) -> Bool {
  (every part in menu { 0 <= part < parts.size })
    and is_ascending(menu)
    and every part in 0..parts.size {
      menu.has(part) == if last is some(before) { before.allows(parts[part]) } else { true }
    }
}

internal spec fn is_ascending(numbers: [Int]) -> Bool {
  every j in 0..numbers.size {
    every i in 0..j { numbers[i] < numbers[j] }
  }
}

spec fn are_menus_of(parts: [Part], menus: [Menu], menu_after: [Int]) -> Bool {
  menus.size > whole_menu
    and lists_followers(menus[whole_menu].parts, parts, none)
    and menu_after.size == parts.size
    and every i in 0..parts.size {
      0 <= menu_after[i] < menus.size
        and lists_followers(menus[menu_after[i]].parts, parts, parts[i])
    }
}

// Whether `positions` finds each part by its name, and has nothing else.
spec fn is_index_of(parts: [Part], positions: Map<Text, Int>) -> Bool {
  (every i in 0..parts.size { positions.get(parts[i].name) == i })
    and every name, i in positions { 0 <= i < parts.size and parts[i].name == name }
}

// The position of the menu that has every part. An ancestry starts there.
internal const whole_menu = 0

pub type Shape {
  pub readonly parts: List<Part>,
  // Holds the whole shape, snugly.
  pub readonly bounds: Circle,
  // Each map takes this circle into itself, so a copy of it holds all the smaller copies inside.
  internal readonly enclosing: Circle,
  positions: Map<Text, Int>,
  // Each part's map, for the coordinates in which `enclosing` is the unit circle.
  internal readonly unit_maps: List<Affine>,
  internal readonly menus: List<Menu>,
  // For each part, the position of the menu of those that may follow it.
  internal readonly menu_after: List<Int>,
}
  claim every part in @parts { part.map.stretch() < 1.0 }
  claim every part in @parts { part.map.is_finite() }
  claim @bounds.center.is_finite() and @bounds.radius.is_finite()
  claim @enclosing.center.is_finite() and @enclosing.radius.is_finite()
  claim @bounds.radius <= @enclosing.radius
  claim @unit_maps.size == @parts.size
  claim is_index_of(@parts, @positions)
  claim are_menus_of(@parts, @menus, @menu_after)

// Whether each name is that of a part, and none follows one that forbids it.
spec fn Shape.has_ancestry(self, names: [Text]) -> Bool {
  (every name in names {
    any part in @parts { part.name == name }
  })
    and every i in 1..names.size {
      every part in @parts {
        if part.name == names[i - 1] and part.followed_by is some(allowed) { allowed.has(names[i]) }
      }
    }
}

// A path is an ancestry, with each part given by its position. This says whether the restrictions
// allow one.
internal spec fn Shape.allows(self, path: [Int]) -> Bool {
  (every part in path { 0 <= part < @parts.size })
    and every i in 1..path.size { @parts[path[i - 1]].allows(@parts[path[i]]) }
}

// Whether the path is allowed, and `menu` is the position of the menu for its next part.
internal spec fn Shape.leads_to(self, path: [Int], menu: Int) -> Bool {
  @allows(path) and menu == if path.last() is some(part) { @menu_after[part] } else { whole_menu }
}

// That menu has just the parts that may be added to the path.
internal proof fn menu_extends_path(shape: Shape, path: [Int], menu: Int) {
  require shape.leads_to(path, menu)

  claim 0 <= menu < shape.menus.size and is_ascending(shape.menus[menu].parts)
  claim every part: Int {
    shape.menus[menu].parts.has(part) == shape.allows(path + [part])
  }
}

pub fn Shape.new(take parts: List<Part>) -> Shape fails ShapeProblem {
  spec given = old parts

  claim if succeeds { identical(result.parts, given) }
  claim if given.all(part => part.map.is_finite()) {
    (fails :does_not_shrink(_)) == given.any(part => not (part.map.stretch() < 1.0))
  }

  claim if fails :does_not_shrink(name) {
    given.any(part => part.name == name and not (part.map.stretch() < 1.0))
  }

  if parts.is_empty() { fail :no_parts }
  if parts.first_where(part => not part.map.is_finite()) is some(part) {
    fail :not_finite(part.name)
  }

  if parts.first_where(part => not (part.map.stretch() < 1.0)) is some(part) {
    fail :does_not_shrink(part.name)
  }

  if parts.first_where(part => not part.log_weight().is_finite()) is some(part) {
    fail :bad_weight(part.name)
  }

  positions = index_by_name(parts)
  (menus, menu_after) = build_menus(parts, positions)
  recipe = Recipe { maps: parts.map(part => part.map), menus, menu_after }
  enclosing = enclosing_circle(recipe.maps) else fail :too_large
  bounds = snug_circle(recipe, enclosing)
  unit_maps = recipe.in_unit(enclosing).maps
  Shape { parts, bounds, enclosing, positions, unit_maps, menus, menu_after }
}

// Returns its recipe, for the coordinates in which `enclosing` is the unit circle.
internal fn Shape.unit_recipe(self) -> Recipe {
  Recipe { maps: @unit_maps, menus: @menus, menu_after: @menu_after }
}

// Returns `bounds`, for those coordinates.
internal fn Shape.unit_bounds(self) -> Circle {
  center = placement.unit_point(@bounds.center, @enclosing)
  Circle { center, radius: @bounds.radius / @enclosing.radius }
}

// No part of a shape lengthens any line, apart from rounding in the 15th digit. The lengths here
// are squared, and a line in any direction can be scaled to meet the `require`.
pub proof fn no_part_lengthens_a_line(shape: Shape, at: Size, x: F64, y: F64) {
  require at < shape.parts.size, x.abs() <= 1.0, y.abs() <= 1.0, square(x, y) >= 0.5

  spec map = shape.parts[at].map

  claim square(map.xx * x + map.xy * y, map.yx * x + map.yy * y) <= square(x, y) * (1.0 + 1.1e-14)

  geometry.small_stretch_bounds_entries(map)
  geometry.stretch_bounds_every_line(map, x, y)
}

fn index_by_name(parts: [Part]) -> Map<Text, Int> {
  claim succeeds or fails :repeated_name(_)
  claim if succeeds { is_index_of(parts, result) }

  var positions = Map<Text, Int>()
  for i, part in parts {
    if positions.has(part.name) { fail ShapeProblem.repeated_name(part.name) }
    positions[part.name] = i
  }

  positions
}

// Returns the distinct menus, and the position of each part's.
fn build_menus(parts: [Part], positions: Map<Text, Int>) -> (List<Menu>, List<Int>) {
  proved require is_index_of(parts, positions)
  claim succeeds or fails :dead_end(_) or fails :unknown_follower(_, _)
  claim if succeeds { are_menus_of(parts, result.0, result.1) }

  var known = Map.of_pairs([(List.filled_by(parts.size, i => i), whole_menu)])
  var menu_after = List<Int>()
  for done, part in parts {
    invariant known.size > 0 and lists_followers(known.keys()[whole_menu], parts, none)
    invariant every i in 0..known.size { known.entry_list()[i].value == i }
    invariant menu_after.size == done
    invariant every i in 0..done {
      0 <= menu_after[i] < known.size
        and lists_followers(known.keys()[menu_after[i]], parts, parts[i])
    }

    menu_after.push(match part.followed_by {
      none => whole_menu
      some(names) => known.get_or_insert(followers(part.name, names, positions), known.size)
    })
  }

  (known.keys().map(allowed => Menu(allowed, parts)), menu_after)
}

fn followers(name: Str, names: [Text], positions: Map<Text, Int>) -> List<Int> {
  claim succeeds or fails :dead_end(_) or fails :unknown_follower(_, _)
  claim if succeeds {
    is_ascending(result)
      and (every part in result {
        any follower in names { positions.get(follower) == part }
      })
      and every follower in names { positions.get(follower) is some(part) and result.has(part) }
  }

  // Such a part has no points, so accepting it would drop it from every picture without a word.
  if names.is_empty() { fail ShapeProblem.dead_end(name) }

  var found = List<Int>()
  for follower in names {
    found.push(positions.get(follower) else fail ShapeProblem.unknown_follower(name, follower))
  }

  found.sort()
  found.dedup()
  found
}
