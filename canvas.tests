import ./geometry { Point }

type Position = Int where 0 <= it <= 12

test "an open pixel is found just where a plain scan finds one" (
  ranges: List<(Position, Position)>,
) {
  var canvas = Canvas(4, 3), owners: List<Int?> = [none; 12]
  for turn, (start, end) in ranges {
    var first: Int? = none
    for pixel in reverse start..end {
      if owners[pixel] is none { first = pixel }
    }

    expect canvas.is_open_between(start, end) == (first is not none)
    if first is some(pixel) {
      canvas.cover(pixel % 4, pixel / 4, turn)
      owners[pixel] = turn
    }

    expect canvas.owners == owners and canvas.covered == owners.count(owner => owner is not none)
  }
}

test "a long run isn't crossed a pixel at a time, again and again" {
  // That would take 2e10 steps.
  size = 200_000
  var canvas = Canvas(size, 1)
  for pixel in 0..size {
    expect canvas.is_open_between(0, size)
    canvas.cover(pixel, 0, 0)
  }

  expect not canvas.is_open_between(0, size)
}

test "a circle touches a pixel if it reaches past an edge or a corner, and not if it rests on one" {
  (x, y, reach) = each((2.0, 7.5, 1.0), (4.5, 7.5, 0.5), (3.5, 6.75, 0.25), (4.375, 8.5, 0.625))
  center = Point(x, y)
  expect touches_pixel(Circle { center, radius: reach * (1.0 + 1e-14) }, 3, 7)
  expect not touches_pixel(Circle { center, radius: reach }, 3, 7)
}
