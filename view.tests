test "the center is in the middle, and up in the plane is up in the window" {
  view = View(Point(10, 20), 8.0, 400, 300)
  expect view.pixel_of(Point(10, 20)) == Point(200, 150)
  expect view.pixel_of(Point(6, 23)) == Point(0, 0)
  expect view.point_at(Point(400, 300)) == Point(14, 17)
}

test "zooming keeps its anchor in place, and panning drags the picture" {
  view = View(Point(10, 20), 8.0, 400, 300)
  expect view.zoomed(2.0).pixel_of(Point(11, 20)) == Point(300, 150)
  expect view.zoomed(2.0, Point(0, 0)).pixel_of(Point(10, 20)) == Point(400, 300)
  expect view.panned(Point(5, -7)).pixel_of(Point(10, 20)) == Point(205, 143)
}

test "a pan by one pixel at a zoom of 1e900 is still there after zooming out and in" {
  power = F64(1).ldexp(1000)
  var view = View(Point(0.1, 0.7), 3.0, 400, 300)
  for _ in 0..3 { view = view.zoomed(power) }
  view = view.panned(Point(1, 0))
  for factor in [1.0 / power, 1.0 / power, power, power] { view = view.zoomed(factor, Point(9, 9)) }

  expect view.pixel_of(Point(0.1, 0.7)) == Point(201, 150)
  expect view.pixel_of(Point(0.2, 0.7)) is none
}

test "the smallest span can be shown" {
  expect View(Point(0, 0), 5e-324, 400, 300).pixel_of(Point(5e-324, 0)) == Point(600, 150)
}

test "a number that can't describe a view is refused" {
  view = View(Point(0, 0), 1.0, 4, 4)
  size = each(0.0, -1.0, F64.nan(), F64.infinity())
  expect View(Point(0, 0), size, 4, 4) fails :size_not_positive
  expect view.zoomed(size) fails :size_not_positive

  point = Point(0, each(F64.nan(), F64.infinity()))
  expect View(point, 1.0, 4, 4) fails :point_not_finite
  expect view.zoomed(2.0, point) fails :point_not_finite
  expect view.panned(point) fails :point_not_finite
  expect view.pixel_of(point) is none and view.point_at(point) is none
}
