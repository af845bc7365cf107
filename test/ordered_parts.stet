// Makes shapes at the limits of README.md's table, whose parts go in order around an ellipse.

import fractal { Affine, Part, Shape }
import math { tau }
import random

// Each part scales by `xx` and `yy`, and is moved onto an ellipse that's `width` times as wide as
// it's tall.
data Ring { count: Size, xx: F64, yy: F64, width: F64 }

type Order = forward | backward | shuffled

fn Ring.radius(self, order: Order) -> F64 {
  var parts = List.filled_by(@count, i => {
    angle = tau * F64(i) / F64(@count)
    Part {
      name: "{i}",
      map: Affine { xx: @xx, yy: @yy, dx: @width * angle.cos(), dy: angle.sin() },
    }
  })

  var rng = random.new(1)
  match order {
    :forward => {}
    :backward => parts.reverse()
    :shuffled => rng.shuffle(edit parts)
  }

  Shape(parts).bounds.radius
}

// Returns the radius of the smallest circle, which is centered on the origin since the shape is
// symmetric. In any direction, the shape reaches as far as each level of an ancestry can, added up.
fn Ring.least_radius(self) -> F64 {
  var least = 0.0
  for degrees in 0..=90 {
    var across = F64(degrees).to_radians().cos(), up = F64(degrees).to_radians().sin(), reach = 0.0
    while across.hypot(up) > 1e-6 {
      // The parts are evenly spaced, so the best one is nearest to the best angle.
      spacing = tau / F64(@count)
      angle = (up.atan2(@width * across) / spacing).round() * spacing
      reach += @width * across * angle.cos() + up * angle.sin()
      across *= @xx
      up *= @yy
    }

    least = max(least, reach)
  }

  least
}

// Returns a ring that just fits a row of the table. Those that scale almost evenly are the hardest.
fn drawn_ring(count: Size, stretch: F64, edit rng: random.Rng) -> Ring {
  xx = stretch * (1.0 - 0.001 * rng.float()) * [1.0, -1.0][rng.below(2)]
  Ring {
    count,
    xx,
    yy: xx * (1.0 - (1.0 - stretch) * rng.float() / 4.0),
    width: 0.3 + 0.6 * rng.float(),
  }
}

fn is_between(ring: Ring, order: Order, least: F64, most: F64) -> Bool {
  radius = ring.radius(order)
  if not (least <= radius <= most) { Console.print("{ring}, {order}: {radius} for {least}") }
  least <= radius <= most
}

fn main() -> u8 {
  var results = List<Bool>()
  for order in Order.all {
    results.extend([
      is_between(Ring { count: 100, xx: -0.989, yy: -0.988, width: 0.9 }, order, 83.33, 85.0),
      is_between(Ring { count: 5000, xx: 0.89, yy: 0.86, width: 0.5 }, order, 7.142, 7.286),
      is_between(Ring { count: 25_000, xx: 0.49, yy: 0.25, width: 0.5 }, order, 1.334, 1.361),
    ])
  }

  var rng = random.new(1)
  for (count, stretch, rounds) in [(100, 0.99, 8), (5000, 0.9, 2), (50_000, 0.5, 1)] {
    for _ in 0..rounds {
      ring = drawn_ring(count, stretch, edit rng)
      least = ring.least_radius()
      for order in Order.all { results.push(is_between(ring, order, least, least * 1.02)) }
    }
  }

  if results.all(passed => passed) { 0 } else { 1 }
}
