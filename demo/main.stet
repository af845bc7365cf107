// A program that uses the package. It draws in the terminal, with eight Braille dots to a
// character.

import fractal { Affine, Part, Point, Sampler, Shape, Triangle, View }
import random

const width = 128
const height = 96

// Barnsley's fern, from its four maps.
fn fern() -> Shape {
  Shape([
    Part { name: "stem", map: Affine { yy: 0.16 } },
    Part { name: "rest", map: Affine { xx: 0.85, xy: 0.04, yx: -0.04, yy: 0.85, dy: 1.6 } },
    Part { name: "left", map: Affine { xx: 0.2, xy: -0.26, yx: 0.23, yy: 0.22, dy: 1.6 } },
    Part { name: "right", map: Affine { xx: -0.15, xy: 0.28, yx: 0.26, yy: 0.24, dy: 0.44 } },
  ])
}

// A snowflake, from a triangle in each corner of a square. No corner may follow itself.
fn snowflake() -> Shape {
  base = Triangle(Point(0, 0), Point(2, 0), Point(0, 2))
  corners = [("sw", Point(0, 0)), ("se", Point(1, 0)), ("nw", Point(0, 1)), ("ne", Point(1, 1))]
  names: List<Text> = ["sw", "se", "nw", "ne"]
  Shape(corners.map(((name, corner)) => Part {
    name,
    map: base.map_to(Triangle(corner, corner + Point(1, 0), corner + Point(0, 1))),
    followed_by: names.filter(other => other != name),
  }))
}

fn draw_densities(shape: Shape, view: View) {
  var rng = random.new(1), sampler = Sampler(shape, view)
  sampler.sample(100_000, () => rng.float())

  grid = sampler.grid
  print_dots((x, y) => grid.count_at(x, y) >= 30)
  Console.print("{grid.counts.sum()} inside + {grid.outside} outside = {grid.recorded} samples\n")
}

fn draw_pieces(shape: Shape, view: View) {
  pieces = shape.pieces(view, max_radius: 0.5)
  dots = Set.of(pieces.map(piece => {
    center = piece.circle.center
    (center.x.floor().to_int_clamped(), center.y.floor().to_int_clamped())
  }))

  print_dots((x, y) => dots.has((x, y)))
  if pieces.first() is some(first) {
    Console.print("{pieces.size} pieces, and the first is {first.ancestry().join("/")}\n")
  }
}

// Where each bit of a Braille character has its dot.
const braille_dots = [(0, 0), (0, 1), (0, 2), (1, 0), (1, 1), (1, 2), (0, 3), (1, 3)]

fn print_dots(is_set: fn(Int, Int) -> Bool) {
  for top in 0..height by 4 {
    var line = ""
    for left in 0..width by 2 {
      var code: u32 = 0x2800
      for bit, (x, y) in braille_dots {
        if is_set(left + x, top + y) { code += 1 << bit }
      }

      line.push_char(Char.of(code) else panic("Braille has all 256 patterns"))
    }

    Console.print(line)
  }
}

fn main() {
  plant = fern()
  Console.print("A fern, as a grid of densities")
  draw_densities(plant, plant.view(width, height))

  Console.print("Its tip, 2000 copies down, which is a zoom of 1e140")
  tip: List<Text> = ["rest"; 2000]
  draw_densities(plant, plant.view_of(tip, width, height))

  flake = snowflake()
  Console.print("A snowflake from triangles, as pieces")
  draw_pieces(flake, flake.view(width, height).zoomed(1.05))
}
