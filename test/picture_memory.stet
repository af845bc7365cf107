// Measures the most memory that pictures take. Each case gets a process, and so a peak, of its own.

import exec
import fractal { Affine, Part, Picture, Point, Shape, View }
import random
import unix
import ../tests/shapes { spiral_parts }

const drawn_cases = 24

fn peak_bytes() -> Int {
  :ok(_, _, bytes) = Process.resource_usage() else panic("the memory can't be measured")
  bytes
}

fn is_spiral_small() -> Bool {
  spiral = Shape(spiral_parts(0.9999, bud: 0.02))
  var picture = Picture(spiral, View(Point(0, 0), 2.72, 120, 90))
  picture.refine(100_000_000)
  Console.print("{picture.covered_count()} pixels took {peak_bytes()} bytes")
  picture.covered_count() == 6416 and picture.empty_count() == 4384 and peak_bytes() < 50_000_000
}

// The part that turns may be two that take turns, and the eye may have a tiny copy in it.
fn drawn_spiral(scale: F64, edit rng: random.Rng) -> Shape {
  var parts = spiral_parts(scale, bud: 0.02)
  if rng.below(2) == 0 { parts.push(Part { name: "e", map: Affine.scaling(1e-9) }) }
  if rng.below(2) == 0 {
    names = parts.map(part => part.name)
    for edit part in parts { part.followed_by = names }
    parts.push(Part { ..parts[0], name: "c" })
    parts[0].followed_by = names[1..] + ["c"]
  }

  rng.shuffle(edit parts)
  Shape(parts)
}

// Returns how many bytes NOTES.md gives for the pieces that show. Each name has to be one letter.
fn bytes_for_pieces(picture: Picture) -> Int {
  var ancestries = List<Text>()
  for y in 0..picture.height {
    for x in 0..picture.width {
      ancestries.push((picture.piece_at(x, y) else continue).ancestry().join(""))
    }
  }

  ancestries.sort()
  ancestries.dedup()
  var changes = 0
  for at, names in ancestries {
    var shared = 0
    while at > 0 and ancestries[at - 1].get(shared) == names[shared] { shared += 1 }
    for i in max(shared, 1)..names.size {
      if names[i] != names[i - 1] { changes += 1 }
    }
  }

  200 * ancestries.size + 32 * changes
}

fn is_within_rule(seed: Int) -> Bool {
  var rng = random.new(u64(seed))
  scale = 1.0 - F64(10).pow(-1.0 - 3.0 * rng.float())
  shape = drawn_spiral(scale, edit rng)

  // Half of the windows zoom in, by up to 1e300 or about 10,000 names.
  zoom = F64(rng.below(2)) * rng.float() * min(690.0, 10_000.0 * (1.0 - scale))
  view = View(Point(0, 0), 2.72 / zoom.exp(), 64, 48)

  before = peak_bytes()
  var picture = Picture(shape, view)
  picture.refine(2_000_000)
  used = peak_bytes() - before

  // Unzoomed, the shape is 48 pixels across. A megabyte is for the allocator's own rounding.
  names = (F64(48).ln() + zoom) / (1.0 - scale)
  huge_names = max(names - F64(3e7).ln() / (1.0 - scale), 0.0)
  allowed =
    F64(24 * 64 * 48 + bytes_for_pieces(picture)) + 320.0 * names + 3000.0 * huge_names + 1e6
  Console.print("{scale} in {shape.parts.size} parts: {used} bytes of {allowed.round()}")
  F64(used) <= allowed
}

fn main() -> u8 {
  if Env.args() is [number] and number.to_int() is some(case) {
    has_passed = if case == 0 { is_spiral_small() } else { is_within_rule(case) }
    return if has_passed { 0 } else { 1 }
  }

  var has_failed = false
  for case in 0..=drawn_cases {
    run = exec.run("/proc/self/exe {case}", timeout: 5m)
    Console.print("case {case}, exit code {run.code()}: {run.unchecked_output.utf8_lossy().trim()}")
    if run.code() != 0 { has_failed = true }
  }

  if has_failed { 1 } else { 0 }
}
