// Shapes that several tests use.

import fractal { Affine, Part, Point, Shape }
import ../model { Drawn, fern_maps }

pub fn gasket() -> Shape {
  Shape([
    Part { name: "left", map: Affine.scaling(0.5) },
    Part { name: "right", map: Affine.scaling(0.5, toward: Point(1, 0)) },
    Part { name: "top", map: Affine.scaling(0.5, toward: Point(0, 1)) },
  ])
}

pub fn fern() -> Shape {
  names = ["stem", "rest", "left", "right"]
  Shape(List.filled_by(4, i => Part { name: names[i], map: fern_maps[i] }))
}

// A well-known maple leaf, whose copies overlap.
pub fn maple() -> Shape {
  maps = [
    Affine { xx: 0.14, xy: 0.01, yy: 0.51, dx: -0.08, dy: -1.31 },
    Affine { xx: 0.43, xy: 0.52, yx: -0.45, yy: 0.5, dx: 1.49, dy: -0.75 },
    Affine { xx: 0.45, xy: -0.49, yx: 0.47, yy: 0.47, dx: -1.62, dy: -0.74 },
    Affine { xx: 0.49, yy: 0.51, dx: 0.02, dy: 1.62 },
  ]
  Shape(List.filled_by(4, i => Part { name: "{i}", map: maps[i] }))
}

// The line from (0, 0) to (1, 0), in two parts that meet at `seam`. If that's past the middle, the
// weight piles up just to the right of it. A bud above the line makes the circles reach past it.
pub fn cut_line(seam: F64) -> Shape {
  Shape([
    Part { name: "left", map: Affine.scaling(seam) },
    Part { name: "right", map: Affine.scaling(1.0 - seam, toward: Point(1, 0)) },
    Part { name: "bud", map: Affine.scaling(0.05, toward: Point(0.5, 0.8)) },
  ])
}

// The four quarters of the unit square, in reading order, with weights 1 to 4. Each entry has a
// digit for each quarter that may follow.
pub fn quarters(followers: [Str; 4]) -> Shape {
  Shape(List.filled_by(4, i => Part {
    name: "{i}",
    map: Affine.scaling(0.5, toward: Point(F64(i % 2), F64(1 - i / 2))),
    followed_by: followers[i].char_list().map(digit => "{digit}"),
    weight: F64(i + 1),
  }))
}

// The unit square, whose quarters scale toward (0, 0), (1, 0), (0, 1) and (1, 1).
pub fn square(weights: [F64; 4]) -> Shape {
  Shape(List.filled_by(4, i => Part {
    name: "{i}",
    map: Affine.scaling(0.5, toward: Point(F64(i % 2), F64(i / 2))),
    weight: weights[i],
  }))
}

// The unit square, where no quarter may follow itself. The weights are the default ones.
pub fn restricted_square() -> Shape {
  names: List<Text> = ["0", "1", "2", "3"]
  Shape(square([1.0; 4]).parts.map(part => Part {
    ..part,
    followed_by: names.filter(name => name != part.name),
    weight: none,
  }))
}

// Bit i of `allowed` lets part i follow. If that leaves none, there's no restriction.
pub data Sketch { drawn: Drawn, allowed: u8 }
pub type Sketches = List<Sketch> where 1 <= it.size <= 3

pub fn sketched(sketches: Sketches) -> Shape {
  Shape(List.filled_by(sketches.size, at => {
    var names = List<Text>()
    for i in 0..sketches.size {
      if (sketches[at].allowed >> i) & 1 == 1 { names.push("{i}") }
    }

    followed_by = if names.is_empty() { none } else { some(names) }
    Part { name: "{at}", map: sketches[at].drawn.map(), followed_by }
  }))
}
