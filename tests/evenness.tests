// A grid is about as even as one of independent samples, however the shape is written.

import fractal { Affine, Grid, Part, Point, Sampler, Shape, View }
import random

fn grid_of(shape: Shape, view: View, count: Size) -> Grid {
  var rng = random.new(1), sampler = Sampler(shape, view)
  sampler.sample(count, () => rng.float())
  sampler.grid
}

test "a piece's samples don't come in clumps if the shape has many lists of followers" {
  set_time_limit(120s)
  (count, ancestry) = each(
    (4, [1, 2, 3, 1, 3, 2, 1, 2]),
    (1024, [1, 6, 27, 109, 439, 734, 889, 486]),
    (4096, [1, 6, 27, 109, 439, 1758, 2937, 3558]),
  )

  shape = Shape(List.filled_by(count, i => Part {
    name: "{i}",
    map: Affine.scaling(0.4, toward: Point(F64(i % 2), F64(i / 2 % 2))),
    followed_by: List.filled_by(4, j => "{(4 * i + j) % count}"),
  }))

  grid = grid_of(shape, shape.view_of(ancestry.map(part => "{part}"), 400, 400), 100_000)
  expect grid.counts.count(hits => hits > 0) >= 14_500
  expect grid.counts.all(hits => hits <= 50)
}
