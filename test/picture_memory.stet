// Measures the most memory that pictures take. Each case gets a process, and so a peak, of its own.

import exec
import fractal { Affine, Part, Picture, Point, Shape, View }
import unix

fn spiral(scale: F64) -> Shape {
  Shape([
    Part { name: "a", map: Affine.scaling(scale).turned(17) },
    Part { name: "b", map: Affine.scaling(0.02).moved(Point(1, 0)) },
  ])
}

fn peak_bytes() -> Int {
  :ok(_, _, bytes) = Process.resource_usage() else panic("the memory can't be measured")
  bytes
}

fn is_spiral_small() -> Bool {
  var picture = Picture(spiral(0.9999), View(Point(0, 0), 2.72, 120, 90))
  picture.refine(100_000_000)
  Console.print("{picture.covered_count()} pixels took {peak_bytes()} bytes")
  picture.covered_count() == 6416 and picture.empty_count() == 4384 and peak_bytes() < 50_000_000
}

fn main() -> u8 {
  if Env.args() is [_] {
    return if is_spiral_small() { 0 } else { 1 }
  }

  var has_failed = false
  for case in 0..1 {
    run = exec.run("/proc/self/exe {case}", timeout: 5m)
    Console.print(run.unchecked_output.utf8_lossy().trim())
    if run.code() != 0 { has_failed = true }
  }

  if has_failed { 1 } else { 0 }
}
