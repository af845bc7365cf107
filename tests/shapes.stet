// Shapes for the tests here and the scripts in test/. It isn't a .tests file, since a script can't
// import one.

import fractal { Affine, Part, Point, Shape }

pub fn gasket() -> Shape {
  Shape([
    Part { name: "left", map: Affine.scaling(0.5) },
    Part { name: "right", map: Affine.scaling(0.5, toward: Point(1, 0)) },
    Part { name: "top", map: Affine.scaling(0.5, toward: Point(0, 1)) },
  ])
}

pub const fern_maps: List<Affine> = [
  Affine { yy: 0.16 },
  Affine { xx: 0.85, xy: 0.04, yx: -0.04, yy: 0.85, dy: 1.6 },
  Affine { xx: 0.2, xy: -0.26, yx: 0.23, yy: 0.22, dy: 1.6 },
  Affine { xx: -0.15, xy: 0.28, yx: 0.26, yy: 0.24, dy: 0.44 },
]

pub fn fern() -> Shape {
  names = ["stem", "rest", "left", "right"]
  Shape(List.filled_by(4, i => Part { name: names[i], map: fern_maps[i] }))
}

// A well-known maple leaf, whose copies overlap.
pub fn maple() -> Shape {
  maps = [
    Affine { xx: 0.14, xy: 0.01, yy: 0.51, dx: -0.08, dy: -1.31 },
    Affine { xx: 0.43, xy: 0.52, yx: -0.45, yy: 0.5, dx: 1.49, dy: -0.75 },
    Affine { xx: 0.45, xy: -0.49, yx: 0.47, yy: 0.47, dx: -1.62, dy: -0.74 },
    Affine { xx: 0.49, yy: 0.51, dx: 0.02, dy: 1.62 },
  ]
  Shape(List.filled_by(4, i => Part { name: "{i}", map: maps[i] }))
}

pub fn dragon(weights: [F64?; 2] = [none, none]) -> Shape {
  Shape([
    Part { name: "a", map: Affine { xx: 0.5, xy: -0.5, yx: 0.5, yy: 0.5 }, weight: weights[0] },
    Part {
      name: "b",
      map: Affine { xx: -0.5, xy: -0.5, yx: 0.5, yy: -0.5, dx: 1.0 },
      weight: weights[1],
    },
  ])
}

// Returns a spiral's two parts. Part a scales by `scale` and turns about the origin, which is the
// spiral's eye. Part b is a bud on its arm, which scales by `bud` and moves right by `bud_at`.
pub fn spiral_parts(scale: F64, bud: F64, degrees: F64 = 17.0, bud_at: F64 = 1.0) -> List<Part> {
  [
    Part { name: "a", map: Affine.scaling(scale).turned(degrees) },
    Part { name: "b", map: Affine.scaling(bud).moved(Point(bud_at, 0)) },
  ]
}

// The line from (0, 0) to (1, 0), in two parts that meet at `seam`. If that's past the middle, the
// weight piles up just to the right of it. A bud above the line makes the circles reach past it.
pub fn cut_line(seam: F64) -> Shape {
  Shape([
    Part { name: "left", map: Affine.scaling(seam) },
    Part { name: "right", map: Affine.scaling(1.0 - seam, toward: Point(1, 0)) },
    Part { name: "bud", map: Affine.scaling(0.05, toward: Point(0.5, 0.8)) },
  ])
}

// The four quarters of the unit square, in reading order, with weights 1 to 4. Each entry has a
// digit for each quarter that may follow.
pub fn quarters(followers: [Str; 4]) -> Shape {
  Shape(List.filled_by(4, i => Part {
    name: "{i}",
    map: Affine.scaling(0.5, toward: Point(F64(i % 2), F64(1 - i / 2))),
    followed_by: followers[i].char_list().map(digit => "{digit}"),
    weight: F64(i + 1),
  }))
}

// The unit square, whose quarters scale toward (0, 0), (1, 0), (0, 1) and (1, 1).
pub fn square(weights: [F64; 4]) -> Shape {
  Shape(List.filled_by(4, i => Part {
    name: "{i}",
    map: Affine.scaling(0.5, toward: Point(F64(i % 2), F64(i / 2))),
    weight: weights[i],
  }))
}

// The unit square, where no quarter may follow itself. The weights are the default ones.
pub fn restricted_square() -> Shape {
  names: List<Text> = ["0", "1", "2", "3"]
  Shape(square([1.0; 4]).parts.map(part => Part {
    ..part,
    followed_by: names.filter(name => name != part.name),
    weight: none,
  }))
}
