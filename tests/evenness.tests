// A grid is about as even as one of independent samples, however the shape is written.

import fractal { Affine, Grid, Part, Point, Sampler, Shape, View }
import random
import ./reading { sampled }
import ./shapes { spiral_parts }

test "a piece's samples don't come in clumps if the shape has many lists of followers" {
  set_time_limit(120s)
  (count, ancestry) = each(
    (4, [1, 2, 3, 1, 3, 2, 1, 2]),
    (1024, [1, 6, 27, 109, 439, 734, 889, 486]),
    (4096, [1, 6, 27, 109, 439, 1758, 2937, 3558]),
  )

  shape = Shape(List.filled_by(count, i => Part {
    name: "{i}",
    map: Affine.scaling(0.4, toward: Point(F64(i % 2), F64(i / 2 % 2))),
    followed_by: List.filled_by(4, j => "{(4 * i + j) % count}"),
  }))

  grid = sampled(shape, shape.view_of(ancestry.map(part => "{part}"), 400, 400), 100_000).grid
  expect grid.counts.count(hits => hits > 0) >= 14_500
  expect grid.counts.all(hits => hits <= 50)
}

type Weight = Int where 1 <= it <= 3
type Quarter = Int where 0 <= it <= 3
type Quarters = List<Quarter> where it.size <= 6
type Doublings = Int where 0 <= it <= 7

// How the next state is chosen: it counts the names, keeps the last few, is a jumble, or moves on
// at every name until it stays in the last state for good.
type Memory = counter | latest | jumble | one_way

// A way to write the dust in a square's corners, with restrictions that forbid nothing. It has four
// parts for each state, and each part is followed by the four of one state.
data Writing { doublings: Doublings, memory: Memory, seed: u8 }

fn Writing.states(self) -> Int { 1 << @doublings }

fn Writing.state_after(self, part: Int) -> Int {
  var rng = random.new(u64(Int(@seed) * 1000 + part))
  match @memory {
    :counter => (part / 4 + 1) % @states()
    :latest => part % @states()
    :jumble => rng.below(@states())
    :one_way => min(part / 4 + 1, @states() - 1)
  }
}

fn Writing.dust(self, weights: [Weight; 4]) -> Shape {
  Shape(List.filled_by(4 * @states(), i => Part {
    name: "{i}",
    map: Affine.scaling(1.0 / 3.0, toward: Point(F64(i % 2), F64(1 - i / 2 % 2))),
    followed_by: List.filled_by(4, quarter => "{4 * @state_after(i) + quarter}"),
    weight: F64(weights[i % 4]),
  }))
}

// Returns the mean of each cell's squared error, as a multiple of what independent samples give.
fn unevenness(counts: [Int], shares: [F64]) -> F64 {
  var total = 0.0
  for i, count in counts {
    expected = shares[i] * F64(counts.sum())
    total += (F64(count) - expected).powi(2) / expected
  }

  total / F64(counts.size)
}

test "any copy's densities are those of its weights, however the restrictions are written" (
  writing: Writing,
  weights: [Weight; 4],
  path: Quarters,
) {
  set_time_limit(120s)
  var corner = Point(0, 0), span = 1.0
  for quarter in path {
    span /= 3.0
    corner += Point(F64(quarter % 2), F64(1 - quarter / 2)) * 2.0 * span
  }

  // The copy just fills the window, so each of those that are five names further in is one pixel.
  view = View(corner + Point(span, span) / 2.0, span, 243, 243)
  grid = sampled(writing.dust(weights), view, 50_000).grid
  var counts = List<Int>(), shares = List<F64>()
  for cell in 0..1024 {
    var x = 0, y = 0, share = 1.0
    for level in 0..5 {
      quarter = (cell >> (2 * level)) % 4
      x = 3 * x + quarter % 2 * 2
      y = 3 * y + quarter / 2 * 2
      share *= F64(weights[quarter]) / F64(weights.sum())
    }

    counts.push(grid.count_at(x, y))
    shares.push(share)
  }

  expect counts.sum() > 49_900 and unevenness(counts, shares) < 1.5
}

// The part that turns is written once, as two that take turns, or as two that can be mixed.
type Arm = single | alternating | doubled
type Slowness = Int where 0 <= it <= 12
type Power = Int where 1 <= it <= 2

// The spiral's weight within a distance of its eye goes as that distance to the `power`.
data Spiral { slowness: Slowness, arm: Arm, power: Power, is_reversed: Bool }

fn Spiral.shape(self) -> Shape {
  scale = 1.0 - 0.01 * F64(10).pow(-F64(@slowness) / 2.0)
  weight = scale.powi(@power)
  [turning, bud] = spiral_parts(scale, bud: 0.01) else panic("it has two parts")
  a = Part { ..turning, weight }
  b = Part { ..bud, weight: 1.0 - weight }
  var parts: List<Part> = match @arm {
    :single => [a, b]
    :alternating => [
      Part { ..a, followed_by: ["c", "b"] },
      Part { ..a, name: "c", followed_by: ["a", "b"] },
      Part { ..b, followed_by: ["a", "b"] },
    ]
    :doubled => [
      Part { ..a, weight: weight / 2.0 },
      Part { ..a, name: "c", weight: weight / 2.0 },
      b,
    ]
  }

  if @is_reversed { parts.reverse() }
  Shape(parts)
}

type Halvings = Int where 0 <= it <= 16

test "the eye of any spiral gets its samples from the start and steadily, or else is refused" (
  spiral: Spiral,
  halvings: Halvings,
  seed: u8,
) {
  set_time_limit(120s)
  view = View(Point(0, 0), F64(0.5).ldexp(-halvings), 16, 16)
  var rng = random.new(u64(seed))
  var sampler = Sampler(spiral.shape(), view, max_steps: 20_000) catch :too_many_steps(_) { return }
  for _ in 0..2 {
    before = sampler.grid.counts.sum()
    sampler.sample(20_000, () => rng.float())
    expect sampler.grid.counts.sum() - before >= 20_000 / 200
  }

  // The middle is the whole window at half the size.
  landed = F64(sampler.grid.counts.sum())
  middle = F64(sampler.grid.counts.chunks(16).list()[4..12].sum(row => row[4..12].sum()))
  expect (middle / landed).is_near(F64(0.5).powi(spiral.power), 0.03 + 8.0 / landed.sqrt())
}
