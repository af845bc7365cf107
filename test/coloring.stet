// Checks that coloring a picture takes about as long at a zoom of 1e300 as with no zoom. The hard
// case is where the square's quarters meet, since the pieces there are deep and yet share no names.

import fractal { Affine, Part, Picture, Point, Shape, View }
import ../tests/shapes { square }

const side = 200

// Returns the shortest of several times, since a busy machine only ever adds to one.
fn time_to_color(center: Point, span: F64) -> Duration {
  var picture = Picture(square([1.0; 4]), View(center, span, side, side)), best = 1h
  picture.refine(10_000_000)
  for _ in 0..20 {
    start = Clock.monotonic()
    depth = picture.shared_ancestry().size
    var named = 0
    for y in 0..side {
      for x in 0..side {
        if picture.piece_at(x, y) is some(piece) and piece.name_at(depth) is not none { named += 1 }
      }
    }

    best = min(best, Clock.monotonic() - start)
    if named != side * side { panic("only {named} pixels have a name") }
  }

  best
}

fn main() -> u8 {
  whole = time_to_color(Point(0.5, 0.5), 1.0)
  seam = time_to_color(Point(0.5, 0.5), 1e-300)
  inside = time_to_color(Point(1e-299, 1e-299), 1e-300)
  Console.print("no zoom {whole}, at a seam {seam}, inside one copy {inside}")
  if max(seam, inside) < whole * 5 { 0 } else { 1 }
}
