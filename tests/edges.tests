// Sampling a window that has a seam or a side of the shape right on its edge.

import fractal { Affine, Grid, Part, Point, Sampler, Shape, View, default_max_steps }
import ./reading { sampled }
import ./shapes { fern, square }

const tile = F64(1).ldexp(-20)

fn left_of_seam() -> View {
  View(Point(0.5 - tile / 2.0, 0.25 + tile / 2.0), tile, 64, 64)
}

fn right_of_seam() -> View {
  View(Point(0.5 + tile / 2.0, 0.25 + tile / 2.0), tile, 64, 64)
}

// Stands for a whole grid, so that a test can tell if any count changes.
//
// The fingerprints below weren't worked out independently. Each was recorded from this package's
// own grid, as `sampled` makes it, for a window that mustn't be refused or aimed again because of
// its edge. A change in how samples are aimed or use their random numbers changes them too. If that
// change is meant, check the densities and record the values that the failing tests print.
fn fingerprint(grid: Grid) -> Int {
  var hash = 0
  for count in grid.counts { hash = (hash * 31 + count) % 1_000_000_007 }
  hash
}

// About one sample in a hundred has to land, with the given shares of those in the left half and
// in the top half. Or else the sampler has to be refused, with advice that can work.
fn expect_picture_or_refusal(
  shape: Shape,
  view: View,
  left_share: F64,
  top_share: F64 = 0.5,
  max_steps: Size = default_max_steps,
) {
  sampler = sampled(shape, view, 100_000, max_steps) catch problem {
    expect "{problem}".contains("moving the window a little") and not "{problem}".contains("steps")
    return
  }

  // These limits leave room for chance, and for samples that are rounded across a pixel's edge.
  grid = sampler.grid
  landed = grid.counts.sum()
  tolerance = 0.05 + 2.0 / F64(landed).sqrt()
  expect landed >= 100_000 / 200 and landed + grid.outside == 100_000

  left = grid.counts.chunks(grid.width).list().sum(row => row[..grid.width / 2].sum())
  top = grid.counts[..grid.counts.size / 2].sum()
  expect (F64(left) / F64(landed)).is_near(left_share, tolerance)
  expect (F64(top) / F64(landed)).is_near(top_share, tolerance)
}

test "a tile that ends on a heavy seam isn't blank" {
  expect_picture_or_refusal(square([3, 1, 3, 1]), left_of_seam(), 0.75)
}

test "a tile that starts on a heavy seam isn't just a line along its edge" {
  heavy = each(3.0, 9.0)
  expect_picture_or_refusal(square([1, heavy, 1, heavy]), right_of_seam(), 1.0 / (1.0 + heavy))
}

test "a tile on the heavy side of a seam isn't refused, and gets its recorded grid" {
  grid = sampled(square([3, 1, 3, 1]), right_of_seam()).grid
  expect grid.counts.sum() == 87_206 and fingerprint(grid) == 505_973_512
}

test "a tile that only touches the square's side is empty, and isn't refused" {
  view = each(
    View(Point(-0.5, 0.5), 1.0, 64, 64),
    View(Point(-tile / 2.0, 0.25 + tile / 2.0), tile, 64, 64),
  )
  expect sampled(square([3, 1, 3, 1]), view).grid.outside == 100_000
}

test "a shape that lies along the top edge isn't refused, and gets its recorded grid" {
  ends = [Point(0, 0), Point(1, 0)]
  dust = Shape(ends.map(end => Part { name: "{end}", map: Affine.scaling(1.0 / 3.0, toward: end) }))
  grid = sampled(dust, View(Point(0.5, -0.5), 1.0, 64, 64)).grid
  expect grid.counts[..64].sum() == 100_000 and fingerprint(grid) == 310_827_808
}

test "a shape that piles up on an edge from inside, or lies flat along it, gets its recorded grid" {
  expect fingerprint(sampled(square([1e6, 1, 1e6, 1]), right_of_seam()).grid) == 850_506_994
  expect fingerprint(sampled(fern(), View(Point(0.5, 1), 1.0, 64, 64)).grid) == 418_665_885

  // This edge is on a seam inside the copies that samples are aimed at.
  on_small_seam = right_of_seam().panned(Point(-1.0 / 16.0, 0))
  expect fingerprint(sampled(square([99, 1, 99, 1]), on_small_seam).grid) == 128_364_364
}

test "a tile beside the square gets its recorded grid, even if samples are rounded into it" {
  beside = View(Point(1.0 + tile / 2.0, 0.25 + tile / 2.0), tile, 64, 64)
  expect fingerprint(sampled(square([1, 9, 1, 9]), beside, max_steps: 1000).grid) == 213_274_327
}

test "a heavy seam that's a thousandth of a pixel away doesn't take a tile's samples" {
  grid = sampled(square([3, 1, 3, 1]), left_of_seam().panned(Point(0.001, 0))).grid
  expect grid.outside < 1000
  expect F64(grid.counts.chunks(64).list().sum(row => row[..32].sum())).is_near(75_000, 1500)
}

test "a heavy seam is noticed where copies get thin faster than they get short" {
  // There are four columns and two rows, and the last column is the heavy one.
  shape = Shape(List.filled_by(8, i => Part {
    name: "{i}",
    map: Affine { xx: 0.25, yy: 0.5, dx: F64(i % 4) / 4.0, dy: F64(i / 4) / 2.0 },
    weight: if i % 4 == 3 { 97.0 } else { 1.0 },
  }))

  span = F64(1).ldexp(-each(6, 12, 20))
  view = View(Point(0.5 + span / 2.0, 0.25), span, 64, 64)
  expect_picture_or_refusal(shape, view, 0.02, max_steps: 20_000)
}

test "a tile on a heavy seam doesn't ask for more steps, even if they run out first" {
  expect Sampler(square([3, 1, 3, 1]), left_of_seam(), max_steps: 1000) fails :crowded_edge

  tall = View(Point(0.5 - tile / 2.0, 0.25), tile, 16, 4096)
  expect Sampler(square([3, 1, 3, 1]), tall, max_steps: 100_000) fails :crowded_edge
}

test "a strip on a heavy seam blames the edge, even if it's too long to split every copy along it" {
  span = tile.ldexp(-24)
  strip = View(Point(0.5 - span / 2.0, 0.25 + tile / 2.0), span, 2, 1 << 20)
  expect Sampler(square([3, 1, 3, 1]), strip, max_steps: 1_000_000) fails :crowded_edge
}

test "a strip on a heavy seam blames the edge, even if next to no samples come near it" {
  pixel = F64(1).ldexp(-45)
  strip = View(Point(0.5 + pixel, 0.3), 2.0 * pixel, 2, 1 << 24)
  expect Sampler(square([1, 2, 1, 2]), strip, max_steps: 100_000) fails :crowded_edge
}

test "a tile beside the square asks for more steps if they run out, since more would show that it's empty" {
  beside = View(Point(-0.5, 0.5), 1.0, 64, 64)
  expect Sampler(square([3, 1, 3, 1]), beside, max_steps: 1000) fails :too_many_steps(1000)
}

test "a blank grid is only refused once the shape reaches a thousandth of the way in" {
  // The square's light side pokes into this window, and nearly all the weight stays outside.
  shape = square([1e4, 1, 1e4, 1])
  beside = View(Point(1.5, 0.5), 1.0, 1000, 1000)
  expect sampled(shape, beside.panned(Point(0.95, 0))).grid.counts.sum() < 100

  // Circles can't settle a reach of exactly a thousandth, however many steps they're given. In the
  // narrower window, that reach stops just short of the heavy line at 1/1024.
  narrower = View(Point(1.0 + 15.0 / 32.0, 0.5), 15.0 / 16.0, 1000, 1000)
  poked = each(beside, narrower).panned(Point(each(1.0, 1.05), 0))
  expect_picture_or_refusal(shape, poked, left_share: 1.0, max_steps: 500_000)
}

type Weight = Int where 1 <= it <= 9
type Quarter = Int where 0 <= it <= 3
type Quarters = List<Quarter> where it.size <= 3
type Depth = Int where 0 <= it <= 40

// Each copy of this square splits its weight between its halves as the whole does.
data Weights { left: Weight, right: Weight, bottom: Weight, top: Weight }

fn Weights.square(self) -> Shape {
  square([F64(@left * @bottom), F64(@right * @bottom), F64(@left * @top), F64(@right * @top)])
}

// Returns the window that one copy of the square just fills.
fn tile_at(path: [Quarter]) -> View {
  var corner = Point(0, 0), span = 1.0
  for quarter in path {
    span /= 2.0
    corner += Point(F64(quarter % 2), F64(quarter / 2)) * span
  }

  View(corner + Point(span, span) / 2.0, span, 16, 16)
}

test "any tile of a weighted square has the right densities, or else is refused" (
  weights: Weights,
  outer: Quarters,
  corner: Quarter,
  depth: Depth,
) {
  set_time_limit(120s)

  // Going on into one corner keeps two of the tile's edges on the seams of a far larger copy.
  expect_picture_or_refusal(
    weights.square(),
    tile_at(outer + List.filled(depth, corner)),
    left_share: F64(weights.left) / F64(weights.left + weights.right),
    top_share: F64(weights.top) / F64(weights.bottom + weights.top),
  )
}

type Doublings = Int where 1 <= it <= 24

test "a strip of any length along a heavy seam isn't just a line" (
  doublings: Doublings,
  weight: Weight,
  is_upright: Bool,
) {
  set_time_limit(120s)

  length = 1 << doublings
  pixel = F64(1).ldexp(-45)
  heavy = F64(weight) + 1.0
  light_share = 1.0 / (1.0 + heavy)
  if is_upright {
    strip = View(Point(0.5 + pixel, 0.3), 2.0 * pixel, 2, length)
    expect_picture_or_refusal(square([1, heavy, 1, heavy]), strip, light_share, max_steps: 100_000)
  } else {
    strip = View(Point(0.3, 0.5 - pixel), F64(length) * pixel, length, 2)
    expect_picture_or_refusal(
      square([heavy, heavy, 1, 1]),
      strip,
      0.5,
      light_share,
      max_steps: 100_000,
    )
  }
}

test "no tile beside a weighted square is refused" (
  weights: Weights,
  corner: Quarter,
  depth: Depth,
  is_across: Bool,
) {
  set_time_limit(120s)

  outward = Point(F64(1 - corner % 2 * 2), F64(corner / 2 * 2 - 1)) * 16.0
  offset = if is_across { Point(outward.x, 0) } else { Point(0, outward.y) }
  _ = Sampler(weights.square(), tile_at(List.filled(depth, corner)).panned(offset))
}
