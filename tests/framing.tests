import fractal { Affine, Part, Point, Shape, View }
import random
import ../internals { enclosing }
import ./shapes { fern, gasket }

// Returns an ancestry that never settles into a pattern.
fn wandering(names: [Text], depth: Size) -> List<Text> {
  var rng = random.new(7)
  List.filled_by(depth, _ => names[rng.below(names.size)])
}

// Expects a piece's copy of the shape's circle to be in the middle, with a radius of 24 pixels.
fn expect_framed(shape: Shape, view: View, ancestry: [Text]) {
  looseness = enclosing(shape).radius / shape.bounds.radius
  pieces = shape.pieces(view, 24.001 * looseness)
  framed = pieces.first_where(piece => piece.ancestry() == ancestry) else panic("it isn't there")
  middle = Point(F64(view.width), F64(view.height)) / 2
  expect (framed.place(shape.bounds.center) - middle).length() < 1e-4
  expect (framed.circle.radius / looseness).is_near(24.0, 1e-4)
}

test "the whole shape fits its view, at any size and distance" {
  corner = Point(1, 1) * each(0.0, 1e15, -1e300)
  shape = Shape([
    Part { name: "a", map: Affine.scaling(0.5, toward: corner) },
    Part {
      name: "b",
      map: Affine.scaling(0.5, toward: corner + Point(each(0.0, 1e-90, 1.0, 1e290), 0)),
    },
  ])
  expect_framed(shape, shape.view(64, 48), [])
}

test "a tall view is fitted by its width" { expect_framed(fern(), fern().view(48, 64), []) }

test "a piece fits its view, however deep it is" {
  ancestry = wandering(["rest", "rest", "rest", "left", "right"], each(1, 30, 120))
  expect_framed(fern(), fern().view_of(ancestry, 64, 48), ancestry)
}

test "a piece at a zoom of 1e900 looks just like the whole" {
  shape = gasket()
  ancestry = wandering(["left", "right", "top"], 3000)
  whole = shape.pieces(shape.view(64, 48), 2.0)
  inside = shape.pieces(shape.view_of(ancestry, 64, 48), 2.0)
    .filter(piece => piece.ancestry()[..3000] == ancestry)

  expect whole.size == 81 and inside.size == 81
  for i, piece in inside {
    expect piece.ancestry()[3000..] == whole[i].ancestry()
    expect (piece.circle.center - whole[i].circle.center).length() < 1e-6
  }
}

test "a piece that's a point is in the middle, at the scale of the whole" {
  shape = Shape([
    Part { name: "dot", map: Affine { dx: 2.0 } },
    Part { name: "rest", map: Affine.scaling(0.5) },
  ])
  view = shape.view_of(["rest", "dot"], 64, 48)
  expect view.pixel_of(Point(1, 0)) == Point(32, 24)
  expect view.pixel_of(Point(1.0 + shape.bounds.radius, 0)) is some(edge)
    and edge.x.is_near(56.0, 1e-9)
}

test "an ancestry that the shape doesn't have is refused" {
  shape = Shape([
    Part { name: "a", map: Affine.scaling(0.5), followed_by: ["b"] },
    Part { name: "b", map: Affine.scaling(0.5, toward: Point(1, 0)) },
  ])
  expect shape.view_of(["a", "b", "c"], 4, 4) fails :unknown_part("c")
  expect shape.view_of(["b", "a", "a"], 4, 4) fails :may_not_follow("a", "a")
}
