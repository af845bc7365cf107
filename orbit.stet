// Makes random points of a shape, by a chaos game that obeys the shape's restrictions.
//
// It keeps a point for each menu, which lies in one of that menu's parts. A new point comes from a
// walk, which chooses an ancestry from the outside in until it's back at a menu that it has passed,
// and has shrunk enough since then. That menu's point is mapped out along the walk, and so is
// replaced too. With one menu and ordinary parts, that's the usual game. A walk that stopped any
// sooner would use nearly the same point again and again, and samples would come in clumps.

import ./geometry { Point }
import ./shape { Shape }
import ./strides { Strides, most_stretch }

// The points are in the coordinates where the shape's enclosing circle is the unit circle.
pub type Orbit {
  pub readonly points: List<Point>,
  strides: List<Strides>,
  // How many moves it has made in walks of more than one.
  pub readonly moves: Int = 0,
  // Whether the latest walk was given up before it had shrunk enough.
  pub readonly is_stalled: Bool = false,
  // The latest walk, and its size when it first came to each menu, or 0 if it didn't. They're only
  // kept to save allocating them.
  walk: List<Move> = [],
  first_sizes: List<F64>,
}

// A position among a menu's strides.
type Move { menu: Int, choice: Int }

// A walk also stops in a copy that's this many times as large as the one it began in. Floats only
// place copies below 2^25 pixels, so it makes no difference which of its points is used.
const negligible = 1e-9

// If several heavy parts barely shrink, a walk could take any number of moves to shrink enough. So
// after this many, which take a few microseconds, it stops at any menu that it has passed.
const longest_walk = 256

// Every point starts on the shape. So no samples have to be thrown away while they approach it,
// which could take any number of moves if a map barely shrinks.
pub fn Orbit.new(shape: Shape) -> Orbit {
  Orbit {
    points: shape.unit_recipe().first_points(),
    strides: List.filled_by(shape.menus.size, menu => Strides(shape, menu)),
    first_sizes: List.filled(shape.menus.size, 0.0),
  }
}

// Moves one menu's point, given numbers from 0 to 1, and returns it.
pub fn Orbit.advance<E>(edit self, menu: Int, random: fn() -> F64 fails E) -> Point fails E {
  choice = @strides[menu].lottery.draw(random())
  stride = @strides[menu].list[choice]
  @is_stalled = false
  if stride.renews(menu) {
    // Most walks end after one stride, and this is a quicker way to take those.
    @points[menu] = stride.map.apply(@points[menu])
  } else {
    @walk_from(Move { menu, choice }, random)
  }

  @points[menu]
}

fn Orbit.walk_from<E>(edit self, first: Move, random: fn() -> F64 fails E) fails E {
  while @walk.pop() is some(move) { @first_sizes[move.menu] = 0.0 }

  var next = first, size = 1.0
  loop {
    @walk.push(next)
    @first_sizes[next.menu] = max(@first_sizes[next.menu], size)
    stride = @strides[next.menu].list[next.choice]
    size *= stride.stretch
    if size <= max(@first_sizes[stride.menu] * most_stretch, negligible) { break }
    @is_stalled = @walk.size >= longest_walk and @first_sizes[stride.menu] > 0.0
    if @is_stalled { break }
    next = Move { menu: stride.menu, choice: @strides[stride.menu].lottery.draw(random()) }
  }

  @moves += @walk.size
  for move in reverse @walk {
    stride = @strides[move.menu].list[move.choice]
    @points[move.menu] = stride.map.apply(@points[stride.menu])
  }
}
