// The circle around a shape, where the smallest one is known.

import fractal { Affine, Part, Picture, Point, Shape, View }
import ../internals { enclosing }
import ./reading { finished }
import ./shapes { dragon, maple, quarters, square }

// The unit square, and one copy of it that's scaled by `factor` and starts at (2, 0).
fn two_squares(factor: F64) -> Shape {
  names: List<Text> = ["0", "1", "2", "3"]
  beside = Part { name: "e", map: Affine.scaling(factor).moved(Point(2, 0)) }
  Shape((square([1.0; 4]).parts + [beside]).map(part => Part { ..part, followed_by: names }))
}

// Counts the columns from the first to the last that has a piece inside `ancestry`.
fn width_of(shape: Shape, view: View, ancestry: [Text] = []) -> Int {
  picture = finished(shape, view)
  columns = List.filled_by(picture.width, x => x).filter(x => has_piece(picture, x, ancestry))
  columns[columns.size - 1] - columns[0] + 1
}

fn has_piece(picture: Picture, x: Int, ancestry: [Text]) -> Bool {
  for y in 0..picture.height {
    piece = picture.piece_at(x, y) else continue
    if ancestry.is_empty() or piece.ancestry().first_items(ancestry.size) == ancestry {
      return true
    }
  }

  false
}

test "the dragon fills its view, whatever its weights" {
  set_time_limit(120s)
  expect 0.7905 <= dragon().bounds.radius <= 0.8064
  expect dragon([1.0, 9.0]).bounds == dragon().bounds
  expect 555 <= width_of(dragon(), dragon().view(800, 600)) <= 573
}

test "a square loses its corners if no part may follow itself" {
  expect 0.5270 <= quarters(["123", "023", "013", "012"]).bounds.radius <= 0.5376
}

test "a line loses its end if the last part may not follow itself" {
  line = Shape([
    Part { name: "a", map: Affine.scaling(0.5) },
    Part { name: "b", map: Affine.scaling(0.5, toward: Point(1, 0)), followed_by: ["a"] },
  ])
  expect 0.3333 <= line.bounds.radius <= 0.3400
}

test "a forbidden copy takes up no room" {
  expect 1.5337 <= two_squares(0.9).bounds.radius <= 1.5645
}

test "a forbidden copy takes up no room even if its part only just shrinks" {
  factor = 1.0 - each(1e-3, 1e-6, 1e-9, 1e-12, 1e-14)
  bounds = two_squares(factor).bounds
  expect bounds.radius <= 1.02 * Point(2.0 + factor, 1).length() / 2.0
  for corner in [Point(0, 0), Point(0, 1), Point(2.0 + factor, 0), Point(2.0 + factor, factor)] {
    expect (corner - bounds.center).length() <= bounds.radius
  }
}

test "a part that only just shrinks, and follows itself, keeps the point that it leads to" {
  // The shape is the line from (0, 0) to (1, 0), and one copy of it that ends at (2.9, 0).
  shrinkage = F64(1).ldexp(each(-20, -37, -42, -46))
  followed_by: List<Text> = ["a", "b"]
  shape = Shape([
    Part { name: "a", map: Affine.scaling(0.5), followed_by },
    Part { name: "b", map: Affine.scaling(1.0 - shrinkage, toward: Point(1, 0)), followed_by },
    Part { name: "c", map: Affine.scaling(0.9).moved(Point(2, 0)), followed_by },
  ])

  if shrinkage > 1e-12 { expect shape.bounds.radius <= 1.02 * 1.45 }
  for end in [Point(0, 0), Point(2.9, 0)] {
    expect (end - shape.bounds.center).length() <= shape.bounds.radius
  }
}

test "two squares side by side fill their view" {
  set_time_limit(120s)
  shape = two_squares(0.9)
  expect 553 <= width_of(shape, shape.view(800, 600)) <= 571
}

test "two squares can be drawn even if their pieces' circles are hundreds of times too large" {
  shape = two_squares(0.999)
  expect 55 <= width_of(shape, shape.view(80, 60)) <= 58
}

test "the maple leaf's circle is snug" { expect 3.694 <= maple().bounds.radius <= 3.769 }

test "a square's circle is its enclosing circle, since none is smaller" {
  shape = square([1.0; 4])
  expect shape.bounds == enclosing(shape)
  expect shape.bounds.radius.is_near(0.70711, 5e-6)
  expect (shape.bounds.center - Point(0.5, 0.5)).length() < 5e-6
}

test "a piece of the dragon fills its view, a thousand copies down" {
  set_time_limit(120s)
  ancestry: List<Text> = ["a"; 1000]
  expect 55 <= width_of(dragon(), dragon().view_of(ancestry, 80, 60), ancestry) <= 60
}

test "a small shape that's far from the origin is snug, though its center is rounded" {
  corner = Point(1, -1) * each(1e6, 2e12)
  line = Shape([
    Part { name: "a", map: Affine.scaling(0.5, toward: corner) },
    Part { name: "b", map: Affine.scaling(0.5, toward: corner + Point(1, 0)), followed_by: ["a"] },
  ])
  expect line.bounds.radius <= 0.34
  for x in [0.0, 2.0 / 3.0] {
    expect (line.bounds.center - corner - Point(x, 0)).length() <= line.bounds.radius
  }
}

test "a shape that reaches past the largest float is still accepted" {
  // It runs from 1e308 to 2e308, or without its end to 1.67e308.
  followed_by: List<Text> = each(["a", "b"], ["a"])
  var parts: List<Part> = [
    Part { name: "a", map: Affine { xx: 0.5, dx: 0.5e308 } },
    Part { name: "b", map: Affine { xx: 0.5, dx: 1e308 }, followed_by },
  ]
  if each(false, true) { parts.reverse() }
  smallest = if followed_by.size == 2 { 0.5e308 } else { 1e308 / 3.0 }
  expect smallest <= Shape(parts).bounds.radius <= smallest * 1.02
}
