import ./geometry { Affine }
import ./shape { Part, whole_menu }

fn on_line(name: Str, toward: F64, followed_by: List<Text>) -> Part {
  Part { name, map: Affine.scaling(0.5, toward: Point(toward, 0)), followed_by }
}

test "every point is on the shape from the start, and stays on it" (moves: List<(u8, u8)>) {
  // The shape is three points. "abab…" is at 1, "baba…" at 2, and "cbaba…" at 6.
  shape = Shape([on_line("c", 10, ["b"]), on_line("a", 0, ["b"]), on_line("b", 3, ["a"])])
  allowed: List<List<F64>> = [[1, 2, 6], [2], [1]]

  var orbit = Orbit(shape)
  for (menu, number) in [(u8(whole_menu), u8(0))] + moves {
    _ = orbit.advance(Int(menu) % 3, () => F64(number) / 255.0)
    for i, point in orbit.points {
      found = point * shape.enclosing.radius + shape.enclosing.center
      expect allowed[i].any(x => (found - Point(x, 0)).length() < 1e-12)
    }
  }
}
