// Takes ten million samples at a time in the eye of a slow spiral, with its parts in either order.

import fractal { Affine, Part, Point, Sampler, Shape, View }
import random
import ../tests/shapes { spiral_parts }

// Of the samples that land, the share in the middle has to be within `leeway` of `middle_share`.
data Case { scale: F64, span: F64, runs: u64, middle_share: F64, leeway: F64 }

fn is_full(case: Case, is_reversed: Bool) -> Bool {
  var parts = spiral_parts(case.scale, bud: 0.01)
  if is_reversed { parts.reverse() }

  empty = Sampler(Shape(parts), View(Point(0, 0), case.span, 64, 64))
  for seed in 1..=case.runs {
    var rng = random.new(seed), sampler = copy empty
    sampler.sample(10_000_000, () => rng.float())

    counts = sampler.grid.counts
    landed = counts.sum()
    pixels = counts.count(count => count > 0)
    share = F64(counts.chunks(64).list()[16..48].sum(row => row[16..48].sum())) / F64(landed)
    if landed < 100_000 or pixels < 4000 or (share - case.middle_share).abs() > case.leeway {
      Console.print("{case}, seed {seed}: {landed} in {pixels} pixels, and {share} in the middle")
      return false
    }
  }

  true
}

fn main() -> u8 {
  var has_failed = false
  for case in [
    Case { scale: 0.9999, span: 1e-5, runs: 20, middle_share: 0.5, leeway: 0.1 },
    Case { scale: 0.9999, span: 1e-50, runs: 1, middle_share: 0.5, leeway: 0.1 },
    Case { scale: 0.99995, span: 0.001, runs: 1, middle_share: 0.25, leeway: 0.07 },
  ] {
    for is_reversed in [false, true] {
      if not is_full(case, is_reversed) { has_failed = true }
    }
  }

  if has_failed { 1 } else { 0 }
}
