// Judges pictures by the list of all their pieces, and by points that are placed exactly.

import fractal { Affine, Part, Picture, Piece, Point, Shape, View }
import ../model { Matrix }
import ./reading { finished, kinds, labels }
import ./sketches { names_in }

const width = 16
const height = 12

// A part in eighths, so that its fixed point is exact, and its points often fall on pixels' edges.
// Many are flat or a single point. Bit i of `forbidden` keeps part i from following, unless it's
// this one. So the fixed point is always a point of the shape.
type Eighths = Int where -3 <= it <= 3
data Plan { matrix: [Eighths; 4], x: Eighths, y: Eighths, forbidden: u8 }
type Plans = List<Plan> where 1 <= it.size <= 3

fn Plan.fixed_point(self) -> Point { Point(F64(@x), F64(@y)) / 8 }

fn planned(plans: [Plan]) -> Shape {
  Shape(List.filled_by(plans.size, at => {
    plan = plans[at]
    n = plan.matrix.map(entry => F64(entry) / 8.0)
    linear = Affine { xx: n[0], xy: n[1], yx: n[2], yy: n[3] }
    map = linear.moved(plan.fixed_point() - linear.apply(plan.fixed_point()))
    Part { name: "{at}", map, followed_by: names_in(~plan.forbidden | (1 << at), plans.size) }
  }))
}

// Halves the scale until the view's pieces are few enough for the model, which looks at them all.
fn listable_scale(shape: Shape, center: Point, wanted: F64) -> F64 {
  var scale = wanted
  loop {
    view = View(center, F64(width) / scale, width, height)
    shape.each_piece(view, 0.5, _ => {}, max_steps: 20_000) catch :too_many_steps(_) {
      scale /= 2.0
      continue
    }

    return scale
  }
}

fn expect_as_model(shape: Shape, fixed_points: [Point], center: Point, scale: F64) {
  view = View(center, F64(width) / scale, width, height)
  to_pixels = model.product(
    model.matrix(Affine { xx: scale, yy: -scale, dx: F64(width / 2), dy: F64(height / 2) }),
    model.matrix(Affine.scaling(1.0).moved(-center)),
  )

  pieces = shape.pieces(view, 0.5)
  positions = Map.of_pairs(List.filled_by(pieces.size, i => (pieces[i].ancestry(), i)))
  picture = finished(shape, view)

  // A covered pixel has one of those pieces, and the piece touches it.
  var owners = Map<(Int, Int), Int>()
  for y in 0..height {
    for x in 0..width {
      piece = picture.piece_at(x, y) else continue
      at = positions.get(piece.ancestry()) else panic("it isn't one of the view's pieces")
      expect piece.circle == pieces[at].circle
      expect piece.place(center) == pieces[at].place(center)
      names = piece.ancestry()
      for depth in -1..=names.size { expect piece.name_at(depth) == names.get(depth) }

      to_corner = model.matrix(Affine.scaling(1.0).moved(-Point(F64(x), F64(y))))
      expect model.reaches(model.product(to_corner, model.onto(piece.circle)), 1, 1)
      owners[(x, y)] = at
    }
  }

  expect kinds(picture) == (0, width * height - owners.size, owners.size)
  expect picture.shared_ancestry() == shared_by_all(picture)

  // Where a piece has a point, the pixel has that piece or an earlier one.
  for at, piece in pieces {
    for pixel in pixels_with_points(shape, fixed_points, to_pixels, piece) {
      expect owners.get(pixel) is some(owner) and owner <= at
    }
  }
}

fn shared_by_all(picture: Picture) -> List<Text> {
  var ancestries = List<List<Text>>()
  for y in 0..height {
    for x in 0..width {
      ancestries.push((picture.piece_at(x, y) else continue).ancestry())
    }
  }

  var start = copy (ancestries.first() else return [])
  while not ancestries.all(names => names.first_items(start.size) == start) { _ = start.pop() }
  start
}

// Returns the pixels of a piece's copies of the fixed points.
fn pixels_with_points(
  shape: Shape,
  fixed_points: [Point],
  to_pixels: Matrix,
  piece: Piece,
) -> List<(Int, Int)> {
  var map = copy to_pixels, allowed: List<Text>? = none
  for name in piece.ancestry() {
    part = shape.parts.first_where(part => part.name == name) else panic("{name} isn't a part")
    map = model.product(map, model.matrix(part.map))
    allowed = part.followed_by
  }

  var pixels = List<(Int, Int)>()
  for i, part in shape.parts {
    if allowed is some(names) and not names.has(part.name) { continue }
    if model.pixel_of(map, fixed_points[i], width, height) is some(pixel) { pixels.push(pixel) }
  }

  pixels
}

test "each pixel has the first piece with a point there, or an earlier one that touches it" (
  plans: Plans,
  x: Eighths,
  y: Eighths,
) {
  points = plans.map(plan => plan.fixed_point())
  center = points[0] + Point(F64(x), F64(y)) / 32
  shape = planned(plans)
  expect_as_model(shape, points, center, listable_scale(shape, center, each(16.0, 64.0)))
}

test "each pixel has the first piece with a point there, or an earlier one, where huge copies meet" {
  corners = [Point(0, 0), Point(1, 0), Point(0, 1), Point(1, 1)]
  var parts = List.filled_by(4, i => Part {
    name: "{i}",
    map: Affine.scaling(0.5, toward: corners[i]),
    followed_by: ["0", "1", "2", "3"].filter(name => name != "{(i + 1) % 4}").map(name => "{name}"),
  })

  // It's on top of the other parts, or under them.
  middle = Part { name: "middle", map: Affine.scaling(0.125, toward: Point(0.5, 0.5)) }
  at = each(0, 4)
  parts.insert(at, middle)
  var points = copy corners[..]
  points.insert(at, Point(0.5, 0.5))

  center = each(Point(0.5, 0.5), Point(0.25, 0.25), Point(0.5, 0), Point(1, 1))
  expect_as_model(Shape(parts), points, center, F64(1).ldexp(30))
}

type Calls = List<u8> where it.size <= 12

test "what's decided never changes, however the steps are shared out" (plans: Plans, calls: Calls) {
  shape = planned(plans)
  center = plans[0].fixed_point()
  view = View(center, F64(width) / listable_scale(shape, center, 32.0), width, height)
  whole = finished(shape, view)
  answers = labels(whole)

  var picture = Picture(shape, view), before = labels(picture)
  for steps in calls {
    steps_before = picture.steps
    picture.refine(steps)
    expect picture.steps == min(steps_before + steps, whole.steps)

    now = labels(picture)
    for i, label in now { expect label == before[i] or label == answers[i] }
    undecided = now.count(label => label == "(undecided)")
    empty = now.count(label => label == "(empty)")
    expect kinds(picture) == (undecided, empty, now.size - undecided - empty)
    expect picture.is_finished() == (undecided == 0)
    expect picture.shared_ancestry() == shared_by_all(picture)
    before = now
  }

  for _ in picture.steps..whole.steps + 3 { picture.refine(1) }
  expect labels(picture) == answers and picture.steps == whole.steps
}
