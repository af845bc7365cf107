// Checks that a picture's steps stay quick at a zoom of 1e300, where ancestries are very long.

import fractal { Affine, Part, Picture, Point, Shape, View }

fn spiral(scale: F64) -> List<Part> {
  [
    Part { name: "a", map: Affine.scaling(scale).turned(17) },
    Part { name: "b", map: Affine.scaling(0.02).moved(Point(1, 0)) },
  ]
}

data Timing { time: Duration, steps: Int, covered: Int }

fn timed(parts: [Part]) -> Timing {
  var picture = Picture(Shape(copy parts), View(Point(0, 0), 1e-300, 32, 32))
  start = Clock.monotonic()
  picture.refine(10_000_000)
  Timing { time: Clock.monotonic() - start, steps: picture.steps, covered: picture.covered_count() }
}

// It gets a few tries, since a busy machine can slow either picture.
fn is_dot_cheap(scale: F64, covered: Int) -> Bool {
  for _ in 0..3 {
    plain = timed(spiral(scale))
    dotted = timed(spiral(scale) + [Part { name: "dot", map: Affine {} }])
    Console.print("without the dot {plain}, and with it {dotted}")
    if dotted.time <= plain.time * 3 {
      return plain.covered == covered and dotted.covered == covered
    }
  }

  false
}

fn main() -> u8 {
  results = [is_dot_cheap(0.99, 309), is_dot_cheap(0.997, 617)]
  if results.all(passed => passed) { 0 } else { 1 }
}
