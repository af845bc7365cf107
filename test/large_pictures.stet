// Draws a line across the widest window and down the tallest, from parts that overlap.

import fractal { Affine, Part, Picture, Point, Shape, Side, View }

const longest = 1 << 24

// The line is a million pixels long, and ends a quarter of the way into a pixel at each end.
fn draws_line(direction: Point, width: Side, height: Side) -> Bool {
  end = direction * 1_000_000.5 / 2.0
  line = Shape([
    Part { name: "a", map: Affine.scaling(0.75, toward: -end) },
    Part { name: "b", map: Affine.scaling(0.75, toward: end) },
  ])

  var picture = Picture(line, View(Point(0, 0), F64(width), width, height))
  picture.refine(100_000_000)
  Console.print("{width} by {height}: {picture.covered_count()} pixels in {picture.steps} steps")
  picture.is_finished() and picture.covered_count() == 1_000_002
}

fn main() -> u8 {
  if draws_line(Point(1, 0), longest, 1) and draws_line(Point(0, 1), 1, longest) { 0 } else { 1 }
}
