fn small_map(entries: [i8; 6]) -> Affine {
  n = entries.map(entry => F64(entry) / 300.0)
  Affine { xx: n[0], xy: n[1], yx: n[2], yy: n[3], dx: n[4], dy: n[5] }
}

test "a map can be built by scaling, turning and moving" {
  expect Affine.scaling(0.25, toward: Point(4, 8)).apply(Point(0, 0)) == Point(3, 6)
  map = Affine.scaling(0.5).turned(90).moved(Point(10, 20))
  expect (map.apply(Point(2, 4)) - Point(8, 21)).length() < 1e-14
}

test "whole turns cost no accuracy" {
  expect Affine.scaling(0.5).turned(360e12 + 40.0) == Affine.scaling(0.5).turned(40)
}

test "a composed map applies the first map first" (outer: [i8; 6], inner: [i8; 6]) {
  point = Point(3, -7)
  in_turn = small_map(outer).apply(small_map(inner).apply(point))
  expect (small_map(outer).after(small_map(inner)).apply(point) - in_turn).length() < 1e-14
}

test "the stretch is that of the direction that grows most" (entries: [i8; 6]) {
  map = Affine { ..small_map(entries), dx: 0.0, dy: 0.0 }
  var longest = 0.0
  for degrees in 0..180 {
    angle = F64(degrees).to_radians()
    longest = max(longest, map.apply(Point(angle.cos(), angle.sin())).length())
  }

  expect longest <= map.stretch() <= longest * 1.0001 + 1e-100
}

test "rounding never makes a rotation or a tiny map look smaller than it is" {
  expect Affine.scaling(1.0).turned(F64(each(0..360))).stretch() >= 1.0
  expect Affine.scaling(1e-200).stretch() >= 1e-200
}

test "a shrinking map leaves its fixed point alone" (entries: [i8; 6]) {
  point = small_map(entries).fixed_point()
  expect (small_map(entries).apply(point) - point).length() < 1e-14
}
