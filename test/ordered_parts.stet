// Makes shapes at the limits of README.md's table, whose parts go in order around an ellipse.

import fractal { Affine, Part, Shape }
import math { tau }
import random

// Each part scales by `xx` and `yy`, and is moved onto an ellipse that's `width` times as wide as
// it's tall.
data Ring { count: Size, xx: F64, yy: F64, width: F64 }

type Order = forward | backward | shuffled

fn Ring.radius(self, order: Order) -> F64 {
  var parts = List.filled_by(@count, i => {
    angle = tau * F64(i) / F64(@count)
    Part {
      name: "{i}",
      map: Affine { xx: @xx, yy: @yy, dx: @width * angle.cos(), dy: angle.sin() },
    }
  })

  var rng = random.new(1)
  match order {
    :forward => {}
    :backward => parts.reverse()
    :shuffled => rng.shuffle(edit parts)
  }

  Shape(parts).bounds.radius
}

fn is_between(ring: Ring, order: Order, least: F64, most: F64) -> Bool {
  radius = ring.radius(order)
  if not (least <= radius <= most) { Console.print("{ring}, {order}: {radius} for {least}") }
  least <= radius <= most
}

fn main() -> u8 {
  var results = List<Bool>()
  for order in Order.all {
    results.extend([
      is_between(Ring { count: 100, xx: -0.989, yy: -0.988, width: 0.9 }, order, 83.33, 85.0),
      is_between(Ring { count: 5000, xx: 0.89, yy: 0.86, width: 0.5 }, order, 7.142, 7.286),
      is_between(Ring { count: 25_000, xx: 0.49, yy: 0.25, width: 0.5 }, order, 1.334, 1.361),
    ])
  }

  if results.all(passed => passed) { 0 } else { 1 }
}
