// Times the making of shapes: ordinary ones, the hardest that README.md says are always snug, and
// ones whose snug circle would take far too long to find.

import fractal { Affine, Part, Point, Shape }
import ../tests/shapes { dragon, maple, restricted_square, square }
import ./timing { Attempt, passes_in_time }

fn unrestricted(maps: [Affine]) -> List<Part> {
  List.filled_by(maps.size, i => Part { name: "{i}", map: maps[i] })
}

fn never_repeated(maps: [Affine]) -> List<Part> {
  names = List.filled_by(maps.size, i => "{i}")
  unrestricted(maps)
    .map(part => Part { ..part, followed_by: names.filter(name => name != part.name) })
}

// Returns maps that turn by different angles about points around a circle.
fn ring(count: Size, factor: F64) -> List<Affine> {
  List.filled_by(count, i => {
    linear = Affine.scaling(factor).turned(F64(i % 7) * 3.0 - 8.0)
    fixed = Affine.scaling(1.0).turned(F64(i) * 360.0 / F64(count)).apply(Point(1, 0))
    linear.moved(fixed - linear.apply(fixed))
  })
}

// Adds a part that's only used once. It moves the shape a little, and yet gives the enclosing
// circle a radius of about 1,000. So a radius of under 100 shows that the search finished.
fn with_decoy(take parts: List<Part>) -> List<Part> {
  names = parts.map(part => part.name)
  decoy = Part { name: "decoy", map: Affine.scaling(0.9999).moved(Point(0.1, 0)) }
  (parts + [decoy]).map(part => Part { ..part, followed_by: part.followed_by else names })
}

fn is_made(label: Str, parts: [Part], within_time: Duration, most_radius: F64) -> Bool {
  passes_in_time(() => {
    start = Clock.monotonic()
    radius = Shape(copy parts).bounds.radius
    time = Clock.monotonic() - start
    Console.print("{label}: a radius of {radius} in {time}")
    Attempt { is_quick: time < within_time, is_right: radius <= most_radius }
  })
}

fn main() -> u8 {
  results = [
    is_made("dragon", dragon().parts, 100ms, 0.8064),
    is_made("maple leaf", maple().parts, 100ms, 3.769),
    is_made("restricted square", restricted_square().parts, 100ms, 0.5376),
    is_made("square and a copy", with_decoy(square([1.0; 4]).parts), 100ms, 0.76),
    is_made("10 parts at 0.99", with_decoy(never_repeated(ring(10, 0.99))), 5s, 100.0),
    is_made("70 parts at 0.9", with_decoy(never_repeated(ring(70, 0.9))), 5s, 100.0),
    is_made("220 parts at 0.5", with_decoy(never_repeated(ring(220, 0.5))), 5s, 100.0),
    is_made("too slow a shrink", unrestricted(ring(3, 1.0 - 1e-9)), 5s, 1e9),
    is_made("too many restrictions", never_repeated(ring(1000, 0.9)), 5s, 10.0),
  ]
  if results.all(passed => passed) { 0 } else { 1 }
}
