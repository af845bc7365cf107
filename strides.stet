// Joins several parts into one choice, so that a random point takes fewer of them to make.

import ./geometry { Affine }
import ./lottery { Lottery }
import ./shape { Shape }

// The start of an ancestry, with its map and the menu of what may follow it.
pub data Stride { map: Affine, stretch: F64, menu: Int, log_chance: F64 }

// A new point has to shrink the one that it's made from by this much. Otherwise the two would be
// nearly the same, and a long run of samples could all land or all miss.
pub const most_stretch = 0.9

// Whether it makes a new point for a menu out of the one that the menu has.
pub fn Stride.renews(self, menu: Int) -> Bool { @menu == menu and @stretch <= most_stretch }

// Each ancestry from a menu begins with just one of its strides, and each stride has the chance
// that its parts would be chosen one at a time. So how long they are changes no density.
pub data Strides { list: List<Stride>, lottery: Lottery }

// A less likely stride isn't made longer, which keeps most lists small enough for the cache.
const least_log_chance = F64(1.0 / 256.0).ln()

// A shape's menus share this many joins, which take a few milliseconds.
const most_joins = 1 << 16

// Makes each stride long enough to renew the menu's point, as far as those limits allow.
pub fn Strides.new(shape: Shape, menu: Int) -> Strides {
  empty = Stride { map: Affine.scaling(1.0), stretch: 1.0, menu, log_chance: 0.0 }
  var pending = Deque<Stride>(), list = List<Stride>(), joins_left = most_joins / shape.menus.size
  empty.add_longer(shape, edit pending)
  while pending.pop_front() is some(stride) {
    joins = shape.menus[stride.menu].parts.size
    if not stride.renews(menu) and stride.log_chance >= least_log_chance and joins <= joins_left {
      joins_left -= joins
      stride.add_longer(shape, edit pending)
    } else {
      list.push(stride)
    }
  }

  Strides { lottery: Lottery(list.map(stride => stride.log_chance)), list }
}

// Adds the strides that go on from this one by one part.
fn Stride.add_longer(self, shape: Shape, edit strides: Deque<Stride>) {
  menu = shape.menus[@menu]
  for choice, part in menu.parts {
    map = @map.after(shape.unit_maps[part])
    strides.push_back(Stride {
      map,
      stretch: map.stretch(),
      menu: shape.menu_after[part],
      log_chance: @log_chance + menu.log_chances[choice],
    })
  }
}
