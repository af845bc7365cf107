import fractal { Affine, Part, Picture, Point, Sampler, Shape, View }
import random

fn main() {
  // A triangle that's made of three copies of itself, at half the size.
  shape = Shape([
    Part { name: "L", map: Affine.scaling(0.5, toward: Point(0, 0)) },
    Part { name: "R", map: Affine.scaling(0.5, toward: Point(4, 0)) },
    Part { name: "T", map: Affine.scaling(0.5, toward: Point(2, 1)) },
  ])

  // A window of 66 by 18 pixels, which is centered on (2, 0.5) and is 4.1 wide.
  view = View(Point(2, 0.5), 4.1, 66, 18)

  // Draw it, with the outermost name of the piece at each pixel.
  var picture = Picture(shape, view)
  while not picture.is_finished() { picture.refine(100_000) }
  for y in 0..picture.height {
    var line = ""
    for x in 0..picture.width {
      line.add(if picture.piece_at(x, y) is some(piece) { piece.name_at(0) else "#" } else { "." })
    }

    Console.print(line)
  }

  // List its pieces, split until each has a radius of at most 10 pixels.
  pieces = shape.pieces(view, max_radius: 10.0)
  Console.print(pieces.map(piece => piece.ancestry().join("/")).join(" "))

  // Zoom in on a corner by 1e300, and count where random points of the shape land.
  var rng = random.new(1), sampler = Sampler(shape, View(Point(0, 0), 1e-300, 16, 16))
  sampler.sample(10_000, () => rng.float())
  Console.print("{sampler.grid.counts.sum()} inside, {sampler.grid.outside} outside")
}
