fn small_map(entries: [i8; 6]) -> Affine {
  n = entries.map(entry => F64(entry) / 300.0)
  Affine { xx: n[0], xy: n[1], yx: n[2], yy: n[3], dx: n[4], dy: n[5] }
}

test "a map can be built by scaling, turning and moving" {
  expect Affine.scaling(0.25, toward: Point(4, 8)).apply(Point(0, 0)) == Point(3, 6)
  map = Affine.scaling(0.5).turned(90).moved(Point(10, 20))
  expect (map.apply(Point(2, 4)) - Point(8, 21)).length() < 1e-14
}

test "whole turns cost no accuracy" {
  expect Affine.scaling(0.5).turned(360e12 + 40.0) == Affine.scaling(0.5).turned(40)
}

const half_and_moved = Affine { xx: 0.5, yy: 0.5, dx: 1.0, dy: 2.0 }

test "a right angle only swaps a map's numbers and changes their signs" {
  map = half_and_moved
  expect map.turned(each(90.0, 450.0, -270.0)) == Affine { xy: -0.5, yx: 0.5, dx: -2.0, dy: 1.0 }
  expect map.turned(each(180.0, -180.0)) == Affine { xx: -0.5, yy: -0.5, dx: -1.0, dy: -2.0 }
  expect map.turned(each(270.0, -90.0)) == Affine { xy: 0.5, yx: -0.5, dx: 2.0, dy: -1.0 }
  expect "{map.turned(90).xx}" == "0"
}

test "any number of quarter turns loses nothing" (n: [F64; 6], quarters: i32) {
  map = Affine { xx: n[0], xy: n[1], yx: n[2], yy: n[3], dx: n[4], dy: n[5] }
  if not map.is_finite() { return }
  degrees = 90.0 * F64(quarters)
  expect map.turned(degrees).turned(degrees).turned(degrees).turned(degrees) == map

  (cos, sin) = [(1.0, 0.0), (0.0, 1.0), (-1.0, 0.0), (0.0, -1.0)][Int(quarters).floor_mod(4)]
  expect map.turned(degrees) == Affine { xx: cos, xy: -sin, yx: sin, yy: cos }.after(map)
}

test "any other angle is rounded, however near it is to a right one" {
  slanted = half_and_moved.turned(45)
  expect slanted.xx == 0.3535533905932738 and slanted.xy == -0.35355339059327373
  expect half_and_moved.turned(-90.00000000000001).xx == 0.5 * F64(270).to_radians().cos()
}

test "a composed map applies the first map first" (outer: [i8; 6], inner: [i8; 6]) {
  point = Point(3, -7)
  in_turn = small_map(outer).apply(small_map(inner).apply(point))
  expect (small_map(outer).after(small_map(inner)).apply(point) - in_turn).length() < 1e-14
}

test "the stretch is that of the direction that grows most" (entries: [i8; 6]) {
  map = Affine { ..small_map(entries), dx: 0.0, dy: 0.0 }
  var longest = 0.0
  for degrees in 0..180 {
    angle = F64(degrees).to_radians()
    longest = max(longest, map.apply(Point(angle.cos(), angle.sin())).length())
  }

  expect longest <= map.stretch() <= longest * 1.0001 + 1e-100
}

test "rounding never makes a rotation or a tiny map look smaller than it is" {
  expect Affine.scaling(1.0).turned(F64(each(0..360))).stretch() >= 1.0
  expect Affine.scaling(1e-200).stretch() >= 1e-200
}

test "a shrinking map leaves its fixed point alone" (entries: [i8; 6]) {
  point = small_map(entries).fixed_point()
  expect (small_map(entries).apply(point) - point).length() < 1e-14
}
