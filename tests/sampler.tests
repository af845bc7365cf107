import fractal { Affine, BadRandomNumber, Part, Point, Sampler, Shape, View }
import random
import ./reading { sampled }
import ./shapes { cut_line, fern, gasket, maple, quarters, restricted_square, spiral_parts }
import ./sketches { Sketches, sketched }

// Returns the share of the quarters' weight that's in one cell of a grid with 2^depth to a side.
fn cell_share(followers: [Str; 4], depth: Int, x: Int, y: Int) -> F64 {
  var share = 1.0, allowed: Str = "0123"
  for bit in reverse 0..depth {
    quarter = (x >> bit) % 2 + (y >> bit) % 2 * 2
    if not allowed.contains("{quarter}") { return 0.0 }
    share *= F64(quarter + 1) / F64(allowed.bytes.sum(digit => Int(digit - '0') + 1))
    allowed = followers[quarter]
  }

  share
}

test "densities follow the weights and restrictions, in the whole shape or a window on it" {
  followers: [Str; 4] = each(
    ["0123", "0123", "0123", "0123"],
    ["123", "023", "013", "012"],
    // Nothing leads back to 0, and nothing leads on from 2 and 3.
    ["13", "12", "23", "23"],
    // This one goes round in a fixed rhythm.
    ["12", "03", "03", "12"],
  )
  (left, top, cells) = each((0, 0, 8), (3, 2, 4))
  center = Point(F64(2 * left + cells), F64(16 - 2 * top - cells)) / 16.0

  // The third shape is made of the bottom edges of cells, which this nudge moves into those cells.
  view = View(center, F64(cells) / 8.0, cells, cells).panned(Point(0, -1e-9))
  sampler = sampled(quarters(followers), view, 100_000)
  for y in 0..cells {
    for x in 0..cells {
      expected = 100_000.0 * cell_share(followers, 3, left + x, top + y) / sampler.log_share().exp()

      // The last term is for the first few points, which can lie on the edge of a cell.
      expect F64(sampler.grid.count_at(x, y)).is_near(expected, 6.0 * expected.sqrt() + 10.0)
    }
  }
}

test "densities follow the weights and restrictions when samples are only aimed at the whole shape" {
  // The restricted parts' points then move only on the way to the whole shape's.
  followers: [Str; 4] = each(["0123", "0123", "0123", "012"], ["123", "023", "013", "012"])
  sampler = sampled(quarters(followers), View(Point(0.5, 0.5), 2.0, 16, 16), 100_000)
  expect sampler.log_share() == 0.0 and sampler.grid.outside == 0
  for y in 0..8 {
    for x in 0..8 {
      expected = 100_000.0 * cell_share(followers, 3, x, y)
      expect F64(sampler.grid.count_at(4 + x, 4 + y))
        .is_near(expected, 6.0 * expected.sqrt() + 10.0)
    }
  }
}

test "densities follow the weights and restrictions where large copies meet, in a deep zoom" {
  // Two of the four copies around the middle may go on toward it, and they're about as heavy.
  followers: [Str; 4] = ["23", "01", "012", "13"]
  view = View(Point(0.5, 0.5), F64(1).ldexp(-55), 8, 8)
  sampler = sampled(quarters(followers), view, 100_000)
  corner = (1 << 57) - 4
  for y in 0..8 {
    for x in 0..8 {
      share = cell_share(followers, 58, corner + x, corner + y)
      expected = 100_000.0 * share / sampler.log_share().exp()
      expect F64(sampler.grid.count_at(x, y)).is_near(expected, 6.0 * expected.sqrt() + 10.0)
    }
  }
}

test "at a zoom of 1e300, most samples land in the window, and in the right pixels" {
  sampler = sampled(gasket(), View(Point(0, 0), F64(1).ldexp(-1000), 16, 16), 30_000)
  expect sampler.grid.outside < 10_000

  // The top right quarter shows a whole gasket, which has the cells whose coordinates share no bit.
  inside = F64(sampler.grid.recorded - sampler.grid.outside)
  for y in 0..8 {
    for x in 0..8 {
      count = F64(sampler.grid.count_at(8 + x, 7 - y))
      expect if x & y == 0 { count.is_near(inside / 27.0, 200.0) } else { count < 10.0 }
    }
  }

  expect (sampler.log_share() + (inside / 30_000.0).ln()).is_near(-1001.0 * F64(3).ln(), 0.02)
}

test "a square of turned copies is solid in a deep zoom" {
  offsets = [Point(0.5, 0), Point(1, 0), Point(0.5, 0.5), Point(1, 0.5)]
  quarter = each(Affine.scaling(0.5).turned(90), Affine { xy: -0.5, yx: 0.5 })
  shape = Shape(offsets.map(offset => Part { name: "{offset}", map: quarter.moved(offset) }))
  view = View(Point(0.5, 0.5), 1e-20, 64, 64)
  expect shape.pieces(view, 4.0).size == 192
  expect sampled(shape, view, 100_000).grid.counts.all(count => count > 0)
}

test "samples land only in the circles of pieces, and add up" (
  sketches: Sketches,
  x: i8,
  count: u8,
) {
  shape = sketched(sketches)
  view = shape.view(24, 16).zoomed(2.0).panned(Point(F64(x) / 8.0, 0))
  pieces = shape.pieces(view, 3.0)
  grid = sampled(shape, view, count).grid
  expect grid.recorded == count and grid.counts.sum() + grid.outside == count
  for at, hits in grid.counts {
    middle = Point(F64(at % 24), F64(at / 24)) + 0.5
    expect hits == 0
      or pieces.any(piece => (piece.circle.center - middle).length() < piece.circle.radius + 0.71)
  }
}

test "in a window that the shape misses, every sample is outside" {
  sampler = sampled(fern(), View(Point(100, 0), 1.0, 4, 4), 50)
  expect sampler.grid.outside == 50 and sampler.log_share() == -F64.infinity()
}

test "copies that overlap too much to list can still be sampled" {
  corners = [Point(0, 0), Point(1, 0), Point(0, 1)]
  shape = Shape(corners.map(corner => Part {
    name: "{corner}",
    map: Affine.scaling(0.98, toward: corner),
  }))

  expect sampled(shape, View(Point(0.33, 0.33), 0.3, 8, 8), 5000).grid.outside < 1000
}

test "no weight is lost when there are too many copies to aim at each one" {
  // Each half of this line is there twice, so the weight is even, and 2^20 copies share a pixel.
  halves = [(0.0, 1.0), (0.0, 3.0), (1.0, 1.0), (1.0, 3.0)]
  shape = Shape(halves.map(((end, weight)) => Part {
    name: "{end} {weight}",
    map: Affine.scaling(0.5, toward: Point(end, 0)),
    weight,
  }))

  pixel = F64(1).ldexp(-20)
  sampler = sampled(shape, View(Point(0.3, 0), 4.0 * pixel, 4, 1), 400_000)
  expected = 400_000.0 * pixel / sampler.log_share().exp()
  expect expected > 2000.0
  for count in sampler.grid.counts { expect F64(count).is_near(expected, 6.0 * expected.sqrt()) }
}

test "the fern's stem shows in a zoom where its copies are too many to aim at" {
  grid = sampled(fern(), View(Point(0, 1), 1e-5, 3, 4), 200_000).grid
  for y in 0..4 {
    expect grid.count_at(0, y) == 0 and grid.count_at(1, y) > 100 and grid.count_at(2, y) == 0
  }
}

test "a zoom into a leaf whose copies overlap isn't blank" {
  grid = sampled(maple(), View(Point(0.5, 0.5), 3e-7, 8, 6), 20_000).grid
  expect grid.counts.all(count => count > 0)
}

test "a line isn't blank because a far heavier part of it is just outside the window" {
  grid = sampled(cut_line(0.9), View(Point(0.9 - 0.501e-6, 0), 1e-6, 64, 47), 1000).grid
  expect grid.outside < 500
}

// The promise is about one in a hundred, and this leaves room for chance.
fn expect_some_land(take sampler: Sampler) {
  var rng = random.new(1)
  sampler.sample(20_000, () => rng.float())
  expect sampler.grid.counts.sum() >= 20_000 / 200
}

type Percent = Int where 40 <= it <= 90
type Corners = List<u8> where it.size <= 40

test "a window on any piece gets samples, or else the sampler is refused" (
  scale: Percent,
  degrees: u8,
  corners: Corners,
) {
  set_time_limit(120s)

  // Above 58%, these copies overlap more and more with each level.
  shape = Shape([Point(0, 0), Point(1, 0), Point(0, 1)].map(corner => Part {
    name: "{corner.x + 2.0 * corner.y}",
    map: Affine.scaling(F64(scale) / 100.0).turned(F64(degrees)).moved(corner),
  }))

  view = shape.view_of(corners.map(corner => "{corner % 3}"), 8, 6)
  expect_some_land(Sampler(shape, view, max_steps: 20_000) catch :too_many_steps(_) { return })
}

test "a window beside a seam gets samples, however the weight differs across it" (
  seam: Percent,
  zoom: u8,
  gap: u8,
) {
  at = F64(seam) / 100.0
  view = View(Point(at, 0), F64(1).ldexp(-Int(zoom % 40)), 64, 47)

  // The seam is from 1/16 of a pixel to 16 pixels past the right edge.
  beside = view.panned(Point(32.0 + (F64(gap) + 1.0) / 16.0, 0))
  expect_some_land(Sampler(cut_line(at), beside))
}

test "a window that a shape only borders on is empty, and isn't refused" {
  square = quarters(["0123", "0123", "0123", "0123"])
  center = each(Point(1.5, 0.5), Point(-0.5, 0.5), Point(0.5, -0.5), Point(1.5, 1.5))
  expect sampled(square, View(center, 1.0, 8, 8), 1000).grid.outside > 990
}

test "a sampler that has too few steps to aim at the window fails" {
  stem = View(Point(0, 1), 1e-8, 8, 6)
  expect Sampler(fern(), stem, max_steps: 50_000) fails :too_many_steps(50_000)

  leaf = View(Point(0.5, 0.5), 1e-6, 8, 6)
  expect Sampler(maple(), leaf, max_steps: 5000) fails :too_many_steps(5000)
}

test "samples keep landing in the eye of a slow spiral, where the first ones start" {
  spiral = Shape(spiral_parts(0.9999, bud: 0.03, degrees: 20.0, bud_at: 0.97))
  var rng = random.new(1), sampler = Sampler(spiral, View(Point(0, 0), 1e-5, 8, 6))
  sampler.sample(20_000, () => rng.float())
  at_first = sampler.grid.counts.sum()
  sampler.sample(20_000, () => rng.float())
  expect sampler.grid.counts.sum() - at_first >= 20_000 / 200
}

test "a search that can't reach the window fails" {
  expect Sampler(gasket(), View(Point(0, 0), 1e-100, 4, 4), max_steps: 99) fails :too_many_steps(99)
}

test "the same numbers give the same grid, however the samples are divided among calls" {
  shape = quarters(["123", "023", "013", "012"])
  var rng = random.new(1), sampler = Sampler(shape, shape.view(8, 8))
  for count in [1, 0, 602, 397] { sampler.sample(count, () => rng.float()) }
  expect sampler.grid.counts == sampled(shape, shape.view(8, 8), 1000).grid.counts
}

type RanOut {}

test "when the numbers run out or one is bad, the finished samples are kept" {
  var sampler = Sampler(fern(), fern().view(8, 8))
  var numbers: List<F64> = [0.5, 1.0, 0.0, 0.0, 1.0]
  expect sampler.sample(9, () => numbers.pop() else fail RanOut {}) fails RanOut {}
  expect sampler.grid.recorded == 2

  bad = each(-0.1, 1.1, F64.nan())
  expect sampler.sample(9, () => bad) fails BadRandomNumber { .. }
  expect sampler.grid.recorded == 2
}

test "no random number is asked for if nothing touches the window" {
  var sampler = Sampler(restricted_square(), View(Point(5, 5), 1.0, 4, 4)), calls = 0
  sampler.sample(50, () => {
    calls += 1
    2.0
  })

  expect calls == 0 and sampler.grid.recorded == 50 and sampler.grid.outside == 50
}

// The counts in the next two tests were recorded from the package itself. The true shares are none
// in each corner, and a twelfth elsewhere.
test "a seed gives the restricted square's recorded grid, from the recorded count of numbers" {
  var sampler = Sampler(restricted_square(), View(Point(0.5, 0.5), 1.0, 4, 4))
  var rng = random.new(1), calls = 0
  sampler.sample(12_000, () => {
    calls += 1
    rng.float()
  })

  expect calls == 25_709 and sampler.grid.outside == 0
  expect sampler.grid.counts
    == [0, 970, 983, 0, 1003, 1065, 1035, 1051, 1008, 1021, 939, 1008, 0, 973, 944, 0]
}

test "a source that keeps failing partway through a sample gives the recorded grid" {
  var sampler = Sampler(restricted_square(), View(Point(0.5, 0.5), 1.0, 4, 4))
  var rng = random.new(1), failures = 0
  while sampler.grid.recorded < 12_000 {
    var requests = 0
    sampler.sample(12_000 - sampler.grid.recorded, () => {
      requests += 1
      if requests == 8 { fail RanOut {} }
      rng.float()
    }) catch RanOut(_) {
      failures += 1
    }
  }

  expect failures == 4098 and sampler.grid.outside == 0
  expect sampler.grid.counts
    == [0, 932, 1026, 0, 1005, 1002, 997, 1016, 995, 1030, 1023, 997, 0, 1005, 972, 0]
}

test "two heavy parts that barely shrink can be sampled whole, but not in a zoom" {
  set_time_limit(120s)
  other_way = Part { name: "c", map: Affine.scaling(0.99999).turned(-40) }
  shape = Shape(spiral_parts(0.99999, bud: 0.01) + [other_way])

  grid = sampled(shape, shape.view(16, 16), 1000, max_steps: 20_000).grid
  expect grid.recorded == 1000 and grid.outside == 0

  expect Sampler(shape, View(Point(0, 0), 0.01, 16, 16), max_steps: 20_000) fails problem
    and "{problem}" == "the search needs more than max_steps, which is 20000"
}
