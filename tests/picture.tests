// Pictures whose answers are known.

import fractal { Affine, Part, Picture, Point, Sampler, Shape, View }
import ../internals { enclosing }
import ./shapes { fern, gasket, maple, restricted_square, square }
import ./reading { finished, kinds, label_at, labels, sampled }

// The square's parts are named 0, 1, 2 and 3.
fn plain_square() -> Shape { square([1.0; 4]) }

fn name_at(picture: Picture, x: Int, y: Int, depth: Int) -> Text? {
  (try picture.piece_at(x, y)).name_at(depth)
}

fn is_empty_at(picture: Picture, x: Int, y: Int) -> Bool { picture.pixel_at(x, y) is :empty }

test "a window inside the square is covered by the parts that are there" {
  view = View(Point(0.375, 0.125), 0.125, 64, 64)
  picture = finished(plain_square(), view)
  expect kinds(picture) == (0, 0, 4096)
  expect picture.shared_ancestry() == ["0", "1"]

  for (x, y, name) in [(10, 50, "0"), (50, 50, "1"), (10, 10, "2"), (50, 10, "3")] {
    expect name_at(picture, x, y, 2) == name
  }

  expect labels(finished(square([3.0, 1.0, 3.0, 1.0]), view)) == labels(picture)
  expect labels(finished(plain_square(), view, at_a_time: 1)) == labels(picture)
}

test "a window far from the shape starts undecided, and ends empty" {
  var picture = Picture(plain_square(), View(Point(5, 5), 0.125, 64, 64))
  picture.refine(0)
  expect kinds(picture) == (4096, 0, 0) and picture.pixel_at(0, 0) is :undecided

  picture.refine(1)
  expect kinds(picture) == (0, 4096, 0) and picture.is_finished()
  expect picture.shared_ancestry().is_empty()
}

test "the square's corner has the pixels whose left or top edge it's on, in a deep zoom" {
  picture = finished(plain_square(), View(Point(0, 0), F64(3).ldexp(-1001), 64, 64))
  expect picture.shared_ancestry().join("") == "0".repeat(1000)
  for y in 0..64 {
    for x in 0..64 {
      if x >= 32 and y <= 32 { expect picture.pixel_at(x, y) is :covered(_) }
      if x < 31 or y > 32 { expect is_empty_at(picture, x, y) }
    }
  }
}

// The counts here were recorded from the package itself.
test "a view 500 names into the gasket has the recorded picture, steps and pieces" {
  runs = [("left", 300), ("right", 1), ("top", 200), ("left", 1), ("right", 1)]
  ancestry = runs.flat_map(((name, count)) => List.filled(count, "{name}"))
  view = gasket().view_of(ancestry, 32, 32).zoomed(4.0, anchor: Point(8.5, 23.5))

  picture = finished(gasket(), view)
  expect picture.steps == 3064 and kinds(picture) == (0, 750, 274)
  expect picture.shared_ancestry() == ancestry + ["left"]

  pieces = gasket().pieces(view, 3.0)
  expect pieces.size == 36 and pieces.all(piece => piece.ancestry().size == 508)
  expect [299, 300, 301, 500, 501, 502].filter_map(depth => pieces[0].name_at(depth))
    == ["left", "right", "top", "top", "left", "right"]
}

test "a picture obeys restrictions" {
  picture = finished(restricted_square(), View(Point(0.5, 0.5), 1.0, 64, 64))
  expect 972 <= picture.covered_count() <= 2000
  for y in 0..64 {
    for x in 0..64 {
      if x <= 14 and y >= 49 { expect is_empty_at(picture, x, y) }
      ancestry = (picture.piece_at(x, y) else continue).ancestry()
      for i in 1..ancestry.size { expect ancestry[i] != ancestry[i - 1] }
    }
  }
}

test "where parts overlap, the earlier one is on top" {
  a = Part { name: "a", map: Affine.scaling(0.75) }
  b = Part { name: "b", map: Affine.scaling(0.75, toward: Point(1, 0)) }
  (parts, seam) = each(([a, b], 15), ([b, a], 4))
  picture = finished(Shape(parts), View(Point(0.5, 0), 1.0, 20, 9))
  expect kinds(picture) == (0, 160, 20)
  for x in 0..20 {
    expect picture.pixel_at(x, 4) is :covered(_)
    if x != seam {
      expect name_at(picture, x, 4, 0) == if x < seam { "a" } else { "b" }
    }
  }
}

test "parts that are single points show" {
  shape = Shape([
    Part { name: "dot", map: Affine { dx: 1.0 } },
    Part { name: "rest", map: Affine.scaling(0.5) },
  ])
  picture = finished(shape, View(Point(0.5, 0), 65.0 / 64.0, 65, 9))
  expect picture.covered_count() == 8
  for x in [0, 1, 2, 4, 8, 16, 32, 64] { expect picture.pixel_at(x, 4) is :covered(_) }
  expect label_at(picture, 16, 4) == "rest/rest/dot"
  expect label_at(picture, 64, 4) == "dot" and name_at(picture, 64, 4, 1) is none
}

test "a shape that's smaller than a pixel is one piece, with no names" {
  picture = finished(plain_square(), View(Point(0.5, 0.5), 100.0, 3, 3))
  expect kinds(picture) == (0, 8, 1) and label_at(picture, 1, 1) == ""
}

test "the fern's stem is one column, however close it's seen" {
  picture = finished(fern(), View(Point(0, 1), each(1e-50, 1e-300), 65, 65))
  expect kinds(picture) == (0, 4160, 65)
  for y in 0..65 { expect name_at(picture, 32, y, 0) == "stem" }
}

test "a slanted stem, or one on a pixel's edge, is drawn without its hidden copies" {
  stem: List<Text> = each(["left", "stem"], ["stem"])
  picture = finished(fern(), fern().view_of(stem, 64, 64).zoomed(1e50))
  expect 64 <= picture.covered_count() <= 128 and picture.steps < 10_000
  expect picture.piece_at(32, 32) is some(piece) and piece.ancestry()[..stem.size] == stem
}

test "a dive into the piece at a pixel finds the shape there, again and again" {
  shape = each(maple(), fern())
  var picture = finished(shape, shape.view(33, 33)), depth = 0
  for _ in 0..8 {
    covered = List.filled_by(33 * 33, i => picture.piece_at(i % 33, i / 33)).filter_map(at => at)
    piece = covered[covered.size / 2]
    expect piece.depth() > depth

    depth = piece.depth()
    picture = finished(shape, shape.view_of(piece.ancestry(), 33, 33))
  }
}

test "the hidden copies along the edges of overlapping parts aren't drawn" {
  square = Shape(List.filled_by(4, i => Part {
    name: "{i}",
    map: Affine.scaling(0.9, toward: Point(F64(i % 2), F64(i / 2))),
  }))

  expect kinds(finished(square, View(Point(0.4, 0.3), 1e-16, 64, 64))) == (0, 0, 4096)

  line = Shape(square.parts[..2])
  expect kinds(finished(line, View(Point(0.5, 0), 1e-9, 800, 9))) == (0, 6400, 800)
}

test "the inside of the maple leaf is covered, in a deep zoom" {
  set_time_limit(120s)
  expect kinds(finished(maple(), View(Point(0, 0), 1e-16, 400, 300))) == (0, 0, 120_000)
}

test "the whole maple leaf can be drawn a little at a time, and has every sample" {
  set_time_limit(120s)
  view = maple().view(800, 600)
  whole = finished(maple(), view)

  // Reading every pixel after every call would take too long, so some calls are skipped.
  var picture = Picture(maple(), view), calls = 0
  expect kinds(picture) == (480_000, 0, 0)
  while not picture.is_finished() {
    picture.refine(1000)
    if calls == 0 { expect not picture.is_finished() }
    if calls % 500 == 0 { expect agrees(picture, whole) }
    calls += 1
  }

  expect kinds(picture) == kinds(whole) and agrees(picture, whole)

  grid = sampled(maple(), view, 1_000_000).grid
  var first_names = Set<Text>()
  for y in 0..600 {
    for x in 0..800 {
      if name_at(whole, x, y, 0) is some(name) {
        first_names.add(name)
      } else {
        expect grid.count_at(x, y) == 0
      }
    }
  }

  expect first_names.size == 4
}

// Whether each pixel that's decided is as it is in a finished picture.
fn agrees(picture: Picture, whole: Picture) -> Bool {
  for y in 0..picture.height {
    for x in 0..picture.width {
      if picture.pixel_at(x, y) is :undecided { continue }
      if picture.piece_at(x, y)?.circle != whole.piece_at(x, y)?.circle { return false }
    }
  }

  true
}

test "if rounding leaves no pieces of half a pixel, every call fails and nothing is called empty" {
  set_time_limit(120s)
  shape = Shape([Part { name: "slow", map: Affine.scaling(0.9999999) }])
  view = View(Point(0, 0), enclosing(shape).radius * 1e-7, 3, 3)
  expect shape.pieces(view, 0.5) fails :too_fine

  var picture = Picture(shape, view)
  expect picture.refine(10_000_000) fails :too_fine
  expect picture.refine(1) fails :too_fine
  expect kinds(picture) == (9, 0, 0) and not picture.is_finished()
}

test "a picture that fails as too fine keeps the pixels that it had decided" {
  set_time_limit(120s)
  followed_by: List<Text> = ["slow"]
  shape = Shape([
    Part { name: "near", map: Affine { dx: 1.0 }, followed_by },
    Part { name: "slow", map: Affine.scaling(0.9999999), followed_by },
    Part { name: "far", map: Affine { dx: 3e7 }, followed_by },
  ])

  var picture = Picture(shape, View(Point(0, 0), 3.0, 3, 3))
  expect picture.refine(10_000_000) fails :too_fine
  expect picture.refine(1) fails :too_fine
  expect kinds(picture) == (8, 0, 1) and label_at(picture, 2, 1) == "near"
}
