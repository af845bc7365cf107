import fractal { Affine, Part, Piece, Point, Shape, Side, View }
import random
import ../internals { enclosing }
import ../model { Matrix }
import ./shapes { fern, gasket, quarters }
import ./sketches { Sketches, sketched }

const width = 64
const height = 48

// A view, and the same map from the plane to pixels for the model.
type Window { view: View, to_pixels: Matrix }

// Each zoom is about the middle.
fn window(center: Point, span: F64, zooms: [F64] = [], rows: Side = height) -> Window {
  scale = F64(width) / span
  var view = View(center, span, width, rows)
  var to_pixels = model.product(
    model.matrix(Affine { xx: scale, yy: -scale }),
    model.matrix(Affine.scaling(1.0).moved(-center)),
  )
  for zoom in zooms {
    view = view.zoomed(zoom)
    to_pixels = model.product(model.matrix(Affine.scaling(zoom)), to_pixels)
  }

  to_middle = Affine.scaling(1.0).moved(Point(F64(width), F64(rows)) / 2)
  Window { view, to_pixels: model.product(model.matrix(to_middle), to_pixels) }
}

// Splits the shape in exact arithmetic. Each copy whose circle touches the window has to be one of
// the pieces, or be too large and be split into some. The model has to meet every piece, in order.
// Down to `blind_depth` it also enters the copies that miss, in case something in them doesn't.
fn expect_as_model(shape: Shape, seen: Window, max_radius: F64, blind_depth: Int = 0) {
  pieces = shape.pieces(seen.view, max_radius)
  labels = pieces.map(piece => piece.ancestry())
  surely_small = model.fraction((max_radius * 0.999).powi(2))

  var met = 0
  var pending: List<(List<Text>, Matrix, List<Text>?)> = [([], seen.to_pixels, none)]
  while pending.pop() is some((ancestry, map, allowed)) {
    placed = model.product(map, model.onto(enclosing(shape)))
    if met < pieces.size and labels[met] == ancestry {
      expect_piece(pieces[met], placed, seen.view, max_radius)
      met += 1
      continue
    }

    if model.reaches(placed, seen.view.width, seen.view.height) {
      expect not model.stretches_less(placed, surely_small)
    } else if ancestry.size >= blind_depth and not is_inside(labels.get(met) else [], ancestry) {
      continue
    }

    for part in reverse shape.parts {
      if allowed is some(names) and not names.has(part.name) { continue }
      inner = model.product(map, model.matrix(part.map))
      pending.push((ancestry + [part.name], inner, part.followed_by))
    }
  }

  expect met == pieces.size
}

fn is_inside(label: [Text], ancestry: [Text]) -> Bool {
  label.first_items(ancestry.size) == ancestry
}

fn expect_piece(piece: Piece, placed: Matrix, view: View, max_radius: F64) {
  expect piece.circle.radius <= max_radius
  expect model.holds(piece.circle, placed)
  expect not model.stretches_less(
    placed,
    model.fraction(max(piece.circle.radius - 1e-4, 0.0).powi(2)),
  )
  expect model.reaches(
    model.onto(fractal.Circle { ..piece.circle, radius: piece.circle.radius + 1e-9 }),
    view.width,
    view.height,
  )
  expect piece.depth() == piece.ancestry().size
}

test "the pieces are those that exact arithmetic finds" (sketches: Sketches, x: i8, y: i8) {
  shape = sketched(sketches)
  radius = max(enclosing(shape).radius, 1.0)
  center = enclosing(shape).center + Point(F64(x), F64(y)) * radius / 200.0
  expect_as_model(shape, window(center, radius), 12.0, blind_depth: 3)
}

test "the fern's pieces are those that exact arithmetic finds" {
  expect_as_model(fern(), window(Point(1, 5), 4.0), 8.0, blind_depth: 3)
}

fn turning() -> Shape {
  Shape([
    Part { name: "a", map: Affine.scaling(0.3).turned(40) },
    Part { name: "b", map: Affine.scaling(0.41).turned(-70).moved(Point(1, 0.1)) },
    Part { name: "c", map: Affine.scaling(0.37, toward: Point(0.25, 1)), followed_by: ["b", "c"] },
  ])
}

test "the pieces match exact arithmetic at a zoom that floats can't reach" {
  seen = window(Point(0, 0), 1.0, [1e10, 3e20])
  expect turning().pieces(seen.view, 2.0).size > 5
  expect_as_model(turning(), seen, 2.0)
}

test "the pieces match exact arithmetic after centering on a piece and zooming, again and again" {
  shape = turning()
  var rng = random.new(each(0..4)), seen = window(Point(0.5, 0.5), 2.0)
  middle = Point(F64(width), F64(height)) / 2
  for _ in 0..20 {
    piece = rng.choice(shape.pieces(seen.view, 0.5)) else panic("the dive has lost the shape")
    offset = middle - piece.circle.center
    var to_pixels = copy seen.to_pixels
    for map in [Affine.scaling(1.0).moved(offset), Affine.scaling(37.0, toward: middle)] {
      to_pixels = model.product(model.matrix(map), to_pixels)
    }

    seen = Window { view: seen.view.panned(offset).zoomed(37.0), to_pixels }
  }

  expect shape.pieces(seen.view, 2.0).size > 5
  expect_as_model(shape, seen, 2.0)
}

// Such a window sees several copies that are each too large for floats, so the exact half of the
// search has to branch.
test "the pieces match exact arithmetic where large restricted copies meet, in a deep zoom" {
  shape = quarters(
    each(
      ["0123", "0123", "0123", "0123"],
      ["013", "0123", "12", "023"],
      ["123", "023", "013", "012"],
      ["23", "12", "0123", "03"],
    )
  )
  center = each(Point(0.5, 0.5), Point(0.5, 0.25), Point(0.375, 0.5))
  expect_as_model(shape, window(center, F64(1).ldexp(-55)), 12.0)
}

test "where four copies meet, those that may go on toward the corner come in order" {
  // The middle of the square is in 0333…, 1222…, 2111… and 3000…, and here 2 may not follow 2.
  shape = quarters(["03", "12", "13", "03"])
  pieces = shape.pieces(View(Point(0.5, 0.5), F64(1).ldexp(-55), 64, 64), 50.0)
  var starts = pieces.map(piece => piece.ancestry()[..55].join(""))
  starts.dedup()
  expect starts == ["0" + "3".repeat(54), "2" + "1".repeat(54), "3" + "0".repeat(54)]
}

test "the pieces match exact arithmetic in a window that's taller than it's wide" {
  span = F64(1).ldexp(each(-3, -55))
  shape = quarters(["013", "0123", "12", "023"])
  expect_as_model(shape, window(Point(0.5, 0.5), span, rows: 200), 24.0)
}

test "the pieces match exact arithmetic in a deep zoom into a shape of any size" {
  size = F64(1).ldexp(each(-400, 200, 1020))
  shape = Shape(turning().parts.map(part => Part {
    ..part,
    map: Affine { ..part.map, dx: part.map.dx * size, dy: part.map.dy * size },
  }))

  seen = window(Point(0, 0), size, [1e10, 3e20])
  expect shape.pieces(seen.view, 2.0).size > 5
  expect_as_model(shape, seen, 2.0)
}

test "a circle that only just touches the window isn't skipped" {
  // The whole shape's circle rests on the window's right edge, from outside.
  shape = gasket()
  scale = 16.0
  view = View(enclosing(shape).center, F64(width) / scale, width, height)
    .panned(Point(F64(width) / 2.0, 0))
    .panned(Point(enclosing(shape).radius * scale, 0))
  expect shape.pieces(view, 100.0).map(piece => piece.depth()) == [0]
  expect shape.pieces(view.panned(Point(1e-9, 0)), 100.0).is_empty()
}

test "pieces are labeled from the outside in, and can place the shape's points" {
  pieces = gasket().pieces(View(Point(0.5, 0.5), 1.0, 64, 64), 12.0)
  expect pieces.size == 9
  expect pieces[5].ancestry() == ["right", "top"]
  expect (pieces[5].place(Point(0, 0)) - Point(32, 48)).length() < 1e-9
  expect (pieces[5].place(Point(1, 0)) - Point(48, 48)).length() < 1e-9
}

test "a piece has each of its ancestry's names at that depth, and no other" (sketches: Sketches) {
  shape = sketched(sketches)
  for piece in shape.pieces(shape.view(width, height), each(6.0, 100.0)) {
    names = piece.ancestry()
    for depth in -2..names.size + 2 { expect piece.name_at(depth) == names.get(depth) }
    expect piece.name_at(Int.min_value()) is none and piece.name_at(Int.max_value()) is none
  }
}

test "a piece places a point where its ancestry's maps take it" (sketches: Sketches, x: i8, y: i8) {
  shape = sketched(sketches)
  view = View(enclosing(shape).center, 2.0 * max(shape.bounds.radius, 1.0), width, height)
  point = enclosing(shape).center + Point(F64(x), F64(y)) * shape.bounds.radius / 100.0
  for piece in shape.pieces(view, 8.0) {
    var mapped = point
    for name in reverse piece.ancestry() {
      part = shape.parts.first_where(part => part.name == name) else panic("{name} isn't a part")
      mapped = part.map.apply(mapped)
    }

    expect view.pixel_of(mapped) is some(pixel) and (piece.place(point) - pixel).length() < 1e-9
  }
}

test "a shape's enclosing circle holds each of its copies of that circle" (sketches: Sketches) {
  shape = sketched(sketches)
  for part in shape.parts {
    expect model.holds(
      enclosing(shape),
      model.product(model.matrix(part.map), model.onto(enclosing(shape))),
    )
  }
}

test "pieces can be as small as rounding allows" {
  shape = Shape([Part { name: "dot", map: Affine.scaling(0.5) }])
  expect shape.pieces(shape.view(width, height), 1e-10).size == 1
}

test "a part holds only those that may follow it" {
  shape = Shape([
    Part { name: "a", map: Affine.scaling(0.5), followed_by: ["b"] },
    Part { name: "b", map: Affine.scaling(0.5, toward: Point(1, 0)) },
  ])
  labels =
    shape.pieces(View(Point(0.5, 0), 1.0, 64, 64), 5.0).map(piece => piece.ancestry().join(""))
  expect labels == ["aba", "abb", "bab", "bba", "bbb"]
}

test "only the copies that reach the window are expanded" {
  corner = window(Point(0, 0), F64(1).ldexp(-330))
  expect gasket().pieces(corner.view, 8.0, max_steps: 1200) succeeds
  expect_as_model(gasket(), corner, 8.0)
  expect gasket().pieces(View(Point(1e300, 0), 1e-300, 64, 64), 8.0, max_steps: 0).is_empty()
}

test "a search that can't finish fails, and doesn't return some of the pieces" {
  view = View(Point(0.5, 0.5), 1.0, 64, 64)
  expect gasket().pieces(view, 12.0, max_steps: 12).size == 9
  expect gasket().pieces(view, 12.0, max_steps: 11) fails :too_many_steps(11)
  expect gasket()
    .pieces(View(Point(0, 0), 1e-100, 64, 64), 8.0, max_steps: 99) fails :too_many_steps(99)
  expect gasket().pieces(view, each(0.0, -1.0, F64.nan(), 1e-20)) fails :too_fine
}

test "a visitor is given the pieces that are listed" (sketches: Sketches, deep: Bool) {
  shape = if deep { quarters(["03", "12", "13", "03"]) } else { sketched(sketches) }
  view = if deep { View(Point(0.5, 0.5), 1e-17, width, height) } else { shape.view(width, height) }
  var visited = List<Piece>()
  shape.each_piece(view, 6.0, piece => visited.push(piece))
  expect visited.map(piece => (piece.ancestry(), piece.circle))
    == shape.pieces(view, 6.0).map(piece => (piece.ancestry(), piece.circle))
}

type Enough {}

test "a visitor can stop the search" {
  var seen = 0
  expect gasket().each_piece(View(Point(0.5, 0.5), 1.0, 64, 64), 1.0, _ => {
    seen += 1
    if seen == 3 { fail Enough {} }
  }) fails Enough {}

  expect seen == 3
}

test "an ancestry can be far deeper than the stack" {
  shape = Shape([Part { name: "slow", map: Affine.scaling(0.99999) }])
  view = View(Point(0, 0), enclosing(shape).radius, 64, 64)
  expect shape.pieces(view, 1.0).map(piece => piece.depth() > 400_000) == [true]
}

test "the largest window has the same pieces as a small one" {
  small = gasket().pieces(gasket().view(64, 64), 3.0)
  large = gasket().pieces(gasket().view(1 << 24, 1 << 24), 3.0 * F64(1 << 18))
  expect small.size == 81
  expect large.map(piece => piece.ancestry()) == small.map(piece => piece.ancestry())
}
