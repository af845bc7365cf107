// Makes random points of a shape, by a chaos game that obeys the shape's restrictions.
//
// It keeps a point for each menu, which lies in one of that menu's parts. A move chooses a part,
// and maps in the point of the menu that follows it. With a single menu, that's the usual game.
// With several, it also reaches the parts that can't be returned to, which a single wandering point
// would leave for good.

import ./geometry { Affine, Point }
import ./shape { Menu, Shape }

// The points are in the coordinates where the shape's enclosing circle is the unit circle.
pub type Orbit { pub readonly points: List<Point> }

// Every point starts on the shape. So no samples have to be thrown away while they approach it,
// which could take any number of moves if a map barely shrinks.
pub fn Orbit.new(shape: Shape) -> Orbit {
  Orbit { points: first_points(shape.steps, shape.menus, shape.menu_after) }
}

// Returns each menu's point whose ancestry always takes the first part that it may.
pub fn first_points(steps: [Affine], menus: [Menu], menu_after: [Int]) -> List<Point> {
  first_steps = menus.map(menu => steps[menu.parts[0]])
  var known: List<Point?> = [none; menus.size]
  var is_visited = List.filled(menus.size, false)
  for start in 0..menus.size {
    // Taking the first part of each menu leads to a known point, or else round in a loop.
    var path = List<Int>(), menu = start
    while not is_visited[menu] {
      is_visited[menu] = true
      path.push(menu)
      menu = menu_after[menus[menu].parts[0]]
    }

    var point = known[menu]
      else loop_point(first_steps, path[path.find(menu) else panic("it's on this path")..])
    for earlier in reverse path {
      point = first_steps[earlier].apply(point)
      known[earlier] = point
    }
  }

  known.map(point => point else panic("every menu has been on a path"))
}

// Returns the point whose ancestry goes round a loop of menus forever.
fn loop_point(first_steps: [Affine], menus: [Int]) -> Point {
  var once_round = Affine.scaling(1.0)
  for menu in menus { once_round = once_round.after(first_steps[menu]) }
  once_round.fixed_point()
}

// Moves one menu's point, given a number from 0 to 1, and returns it.
pub fn Orbit.advance(edit self, shape: Shape, menu: Int, number: F64) -> Point {
  choices = shape.menus[menu]
  part = choices.parts[choices.lottery.draw(number)]
  point = shape.steps[part].apply(@points[shape.menu_after[part]])
  @points[menu] = point
  point
}

// Returns a point for each menu that's amid its parts, whatever their weights. It's an average of
// points of the shape, so it's on any line that they're all on.
pub fn middles(shape: Shape) -> List<Point> {
  var points = Orbit(shape).points
  for _ in 0..32 {
    points = shape.menus.map(menu => {
      var total = Point(0, 0)
      for part in menu.parts {
        total += shape.steps[part].apply(points[shape.menu_after[part]])
      }

      total / F64(menu.parts.size)
    })
  }

  points
}
