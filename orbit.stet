// Makes random points of a shape, by a chaos game that obeys the shape's restrictions.
//
// It keeps a point for each menu, which lies in one of that menu's parts. A move chooses a part,
// and maps in the point of the menu that follows it. With a single menu, that's the usual game.
// With several, it also reaches the parts that can't be returned to, which a single wandering point
// would leave for good.

import ./geometry { Affine, Point }
import ./shape { Shape }

// The points are in the coordinates where the shape's enclosing circle is the unit circle.
pub type Orbit { pub readonly points: List<Point> }

// Every point starts on the shape. So no samples have to be thrown away while they approach it,
// which could take any number of moves if a map barely shrinks.
pub fn Orbit.new(shape: Shape) -> Orbit {
  var known: List<Point?> = [none; shape.menus.size]
  var is_visited = List.filled(shape.menus.size, false)
  for start in 0..shape.menus.size {
    // Taking the first part of each menu leads to a known point, or else round in a loop.
    var path = List<Int>(), menu = start
    while not is_visited[menu] {
      is_visited[menu] = true
      path.push(menu)
      menu = shape.menu_after[shape.menus[menu].parts[0]]
    }

    var point =
      known[menu] else loop_point(shape, path[path.find(menu) else panic("it's on this path")..])
    for earlier in reverse path {
      point = first_step(shape, earlier).apply(point)
      known[earlier] = point
    }
  }

  Orbit { points: known.map(point => point else panic("every menu has been on a path")) }
}

// Returns the point whose ancestry goes round a loop of menus forever.
fn loop_point(shape: Shape, menus: [Int]) -> Point {
  var once_round = Affine.scaling(1.0)
  for menu in menus { once_round = once_round.after(first_step(shape, menu)) }
  once_round.fixed_point()
}

fn first_step(shape: Shape, menu: Int) -> Affine { shape.steps[shape.menus[menu].parts[0]] }

// Moves one menu's point, given a number from 0 to 1, and returns it.
pub fn Orbit.advance(edit self, shape: Shape, menu: Int, number: F64) -> Point {
  choices = shape.menus[menu]
  part = choices.parts[choices.lottery.draw(number)]
  point = shape.steps[part].apply(@points[shape.menu_after[part]])
  @points[menu] = point
  point
}

// Returns a point for each menu that's amid its parts, whatever their weights. It's an average of
// points of the shape, so it's on any line that they're all on.
pub fn middles(shape: Shape) -> List<Point> {
  var points = Orbit(shape).points
  for _ in 0..32 {
    points = shape.menus.map(menu => {
      var total = Point(0, 0)
      for part in menu.parts {
        total += shape.steps[part].apply(points[shape.menu_after[part]])
      }

      total / F64(menu.parts.size)
    })
  }

  points
}
