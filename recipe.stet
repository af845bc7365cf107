// A shape's maps and restrictions, which are all that it takes to say where its points are.

import ./geometry { Affine, Circle, Point }
import ./placement
import ./shape { Menu }

// It has maps of its own, so it can be in any coordinates. The rest is borrowed from the shape.
pub data Recipe {
  // Each part's map.
  maps: List<Affine>,
  menus: [Menu],
  // For each part, the position of the menu of those that may follow it.
  menu_after: [Int],
}

// Returns the same recipe, for the coordinates in which `unit` is the unit circle.
pub fn Recipe.in_unit(self, unit: Circle) -> Recipe {
  Recipe { ..self, maps: @maps.map(map => placement.unit_map(map, unit)) }
}

// Returns each menu's point whose ancestry always takes the first part that it may.
pub fn Recipe.first_points(self) -> List<Point> {
  first_maps = @menus.map(menu => @maps[menu.parts[0]])
  var known: List<Point?> = [none; @menus.size]
  var is_visited = List.filled(@menus.size, false)
  for start in 0..@menus.size {
    // Taking the first part of each menu leads to a known point, or else round in a loop.
    var path = List<Int>(), menu = start
    while not is_visited[menu] {
      is_visited[menu] = true
      path.push(menu)
      menu = @menu_after[@menus[menu].parts[0]]
    }

    var point = known[menu]
      else loop_point(first_maps, path[path.find(menu) else panic("it's on this path")..])
    for earlier in reverse path {
      point = first_maps[earlier].apply(point)
      known[earlier] = point
    }
  }

  known.map(point => point else panic("every menu has been on a path"))
}

// Returns the point whose ancestry goes round a loop of menus forever.
fn loop_point(first_maps: [Affine], menus: [Int]) -> Point {
  var once_round = Affine.scaling(1.0)
  for menu in menus { once_round = once_round.after(first_maps[menu]) }
  once_round.fixed_point()
}

// Returns a point for each menu that's amid its parts, whatever their weights. It's an average of
// points of the shape, so it's on any line that they're all on.
pub fn Recipe.middles(self) -> List<Point> {
  var points = @first_points()
  for _ in 0..32 {
    points = @menus.map(menu => {
      var total = Point(0, 0)
      for part in menu.parts { total += @maps[part].apply(points[@menu_after[part]]) }

      total / F64(menu.parts.size)
    })
  }

  points
}
