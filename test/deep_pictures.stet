// Checks that a picture's steps stay quick at a zoom of 1e300, where ancestries are very long.

import fractal { Affine, Part, Picture, Point, Shape, View }
import random
import ../tests/shapes { spiral_parts }
import ./timing { Attempt, passes_in_time }

data Timing { time: Duration, steps: Int, covered: Int }

fn timed(parts: [Part], span: F64 = 1e-300, steps: Size = 1_000_000) -> Timing {
  var picture = Picture(Shape(copy parts), View(Point(0, 0), span, 32, 32))
  start = Clock.monotonic()
  picture.refine(steps)
  Timing { time: Clock.monotonic() - start, steps: picture.steps, covered: picture.covered_count() }
}

fn is_dot_cheap(scale: F64, covered: Int) -> Bool {
  passes_in_time(() => {
    plain = timed(spiral_parts(scale, bud: 0.02))
    dotted = timed(spiral_parts(scale, bud: 0.02) + [Part { name: "dot", map: Affine {} }])
    Console.print("without the dot {plain}, and with it {dotted}")
    Attempt {
      is_quick: dotted.time <= plain.time * 3,
      is_right: plain.covered == covered and dotted.covered == covered,
    }
  })
}

// Returns a spiral whose names take turns, with a part in its eye that's a point, tiny or flat.
fn drawn_spiral(edit rng: random.Rng) -> List<Part> {
  size = [0.0, 0.0, F64(10).pow(-8.0 - 100.0 * rng.float())][rng.below(3)]
  eye = Part { name: "eye", map: Affine { xx: size, yy: size * F64(rng.below(2)) } }
  [a, b] = spiral_parts(0.99, bud: 0.02) else panic("it has two parts")
  var parts: List<Part> = [
    Part { ..a, followed_by: ["c", "b", "eye"] },
    Part { ..a, name: "c", followed_by: ["a", "b", "eye"] },
    b,
    eye,
  ]
  rng.shuffle(edit parts)
  parts
}

// A step has to cost about the same however long the ancestry is. A step at the shallower zoom has
// numbers that are at least half as long, and an ancestry that's a tenth as long.
fn are_steps_steady(parts: [Part]) -> Bool {
  passes_in_time(() => {
    shallow = timed(parts, span: 1e-30, steps: 25_000)
    deep = timed(parts, steps: 250_000)
    step_times =
      [shallow, deep].map(timing => timing.time.float_seconds() * 1e6 / F64(timing.steps))
    Console.print("{parts.map(part => part.name)}: steps take {step_times} microseconds")
    Attempt { is_quick: step_times[1] <= step_times[0] * 3.0 }
  })
}

fn main() -> u8 {
  var results: List<Bool> = [is_dot_cheap(0.99, 309), is_dot_cheap(0.997, 617)], rng = random.new(1)
  for _ in 0..4 { results.push(are_steps_steady(drawn_spiral(edit rng))) }
  if results.all(passed => passed) { 0 } else { 1 }
}
