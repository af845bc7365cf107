type Position = Int where 0 <= it <= 12

test "the first open pixel is the one that a plain scan finds" (
  ranges: List<(Position, Position)>,
) {
  var canvas = Canvas(12), owners: List<Int?> = [none; 12]
  for turn, (start, end) in ranges {
    var expected: Int? = none
    for pixel in reverse start..end {
      if owners[pixel] is none { expected = pixel }
    }

    expect canvas.first_open(start, end) == expected
    if expected is some(pixel) {
      canvas.cover(pixel, turn)
      owners[pixel] = turn
    }

    expect canvas.owners == owners and canvas.covered == owners.count(owner => owner is not none)
  }
}

test "a long run isn't crossed a pixel at a time, again and again" {
  // That would take 2e10 steps.
  size = 200_000
  var canvas = Canvas(size)
  for pixel in 0..size {
    expect canvas.first_open(0, size) == pixel
    canvas.cover(pixel, 0)
  }

  expect canvas.first_open(0, size) is none
}
