import ./model { Drawn, unit_circle }

const side = 16

// Maps that don't shrink leave the outline around the whole unit circle.
const disc = Outline([Affine.scaling(1.0)], unit_circle)

fn window() -> View { View(Point(0, 0), 1.0, side, side) }

fn Footprint.pixels(self) -> List<(Int, Int)> {
  var pixels = List<(Int, Int)>()
  for y in @rows.start..@rows.end {
    for x in @columns(y).start..@columns(y).end { pixels.push((x, y)) }
  }

  pixels
}

// Returns the footprint of the copy that the maps lead to, from the outermost to the innermost.
fn footprint_of(maps: [Affine], is_huge: Bool) -> Footprint {
  var map = ExactAffine(Affine.scaling(1.0))
  for inner in maps { map = map.after(ExactAffine(inner)) }
  if is_huge { of_huge(map, disc, window()) } else { of_placed(Placement(map, 0), disc, window()) }
}

type Coordinate = Int where 0 <= it < side * 4

test "a footprint has the pixel of any point in its copy" (
  drawn: Drawn,
  is_flat: Bool,
  angle: u8,
  x: Coordinate,
  y: Coordinate,
) {
  // The point is on the copy's rim, and is often on a pixel's edge.
  point = Point(F64(angle).cos(), F64(angle).sin()) * (1.0 - F64.epsilon())
  size = F64(1).ldexp(each(-20, 3, 23, 60, 1000))
  maps = [
    Affine.scaling(size).moved(Point(F64(x), F64(y)) / 4),
    Affine { ..drawn.map(), dx: 0.0, dy: 0.0 },
    if is_flat { Affine { xx: 0.6, xy: 0.3 } } else { Affine.scaling(1.0) },
    Affine.scaling(1.0).moved(-point),
  ]
  expect footprint_of(maps, is_huge: size > 1e7).pixels().has((x / 4, y / 4))
}

test "a footprint keeps to the side of the center that the shape is on" {
  // The shape is the line from (0.25, 0.5) to (0.75, 0.5).
  outline = Outline([0.25, 0.75].map(x => Affine.scaling(0.5, toward: Point(x, 0.5))), unit_circle)
  map = ExactAffine(Affine { xx: 8.0, yy: -8.0, dx: 5.5, dy: 7.5 })
  line = [(7, 3), (8, 3), (9, 3), (10, 3), (11, 3)]
  expect of_huge(map, outline, window()).pixels() == line
  expect of_placed(Placement(map, 0), outline, window()).pixels() == line
}

test "a flat copy has only the pixels along it, however long it is" {
  (size, is_huge) = each((1e2, false), (1e6, false), (1e50, true), (1e300, true))
  flat = each(Affine { xx: 1.0 }, Affine { xy: 1.0 }, Affine { xx: 0.3, xy: -0.7 })
  (across, down) = each((1.0, 0.0), (0.0, 1.0), (0.9, 0.3), (-0.3, 0.9))
  (x, y) = (8.4, 7.25)
  turn = Affine { xx: across, yx: down, dx: x, dy: y }

  // The line crosses a pixel if it has corners on both sides.
  var crossed = List<(Int, Int)>()
  for row in 0..side {
    for column in 0..side {
      sides = [(0, 0), (0, 1), (1, 0), (1, 1)].map(((right, below)) => {
        (F64(column + right) - x) * down > (F64(row + below) - y) * across
      })

      if sides.has(true) and sides.has(false) { crossed.push((column, row)) }
    }
  }

  scale = Affine.scaling(size)
  maps = if is_huge { [turn, flat, scale, scale] } else { [turn, flat, scale, Affine.scaling(1.0)] }
  expect footprint_of(maps, is_huge).pixels() == crossed
}

test "a single point has one pixel, or none outside the window" {
  is_huge = each(false, true)
  expect footprint_of([Affine { dx: 3.5, dy: 9.5 }], is_huge).pixels() == [(3, 9)]

  outside = each(Point(-0.5, 3), Point(16.5, 3), Point(3, -0.5), Point(3, 16.5))
  expect footprint_of([Affine {}.moved(outside)], is_huge).pixels().is_empty()
}

test "a footprint has its copy's point when map after map rounds the same way" {
  // The shape is the point (1, 0), and it's on a pixel's left edge. Each map moves the offset by
  // less than half of its last place, so floats lose every move.
  slow = Affine.scaling(1.0 - F64(1).ldexp(-15), toward: Point(1, 0))
  (column, size) = ((1 << 23) + 1, F64(1).ldexp(-16))
  var placed = Placement(ExactAffine(Affine.scaling(size).moved(Point(F64(column) - size, 0.5))), 0)
  for _ in 0..10_000 { placed = placed.inner(slow) }
  expect placed.map.apply(Point(1, 0)).x < F64(column) - 2.0 * slack

  area = of_placed(placed, Outline([slow], unit_circle), View(Point(0, 0), 1.0, 1 << 24, 1))
  expect area.pixels().has((column, 0))
}
