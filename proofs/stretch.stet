// Why `stretch` bounds how much a map lengthens a line. Twice the map is a scaled rotation plus a
// scaled reflection. Each of those multiplies every length by its own size, so by the triangle
// inequality, their sum multiplies it by no more than the sum of the sizes.
//
// A claim's own floats round too, so each step allows for some roundings of relative size `ulp`.

part of geometry

const ulp = F64.epsilon() / 2.0

proof fn rotation_scales_lengths(a: F64, b: F64, x: F64, y: F64) {
  spec size = quick_length(a, b)

  require a.abs() <= 4.0, b.abs() <= 4.0, x.abs() <= 1.0, y.abs() <= 1.0

  claim 0.0 <= size <= 6.0
  claim square(a, b) <= size * size * (1.0 + 8.0 * ulp) + 1e-44
  claim square(a * x - b * y, b * x + a * y)
    <= size * size * square(x, y) * (1.0 + 32.0 * ulp) + 1e-42
}

proof fn reflection_scales_lengths(c: F64, d: F64, x: F64, y: F64) {
  spec size = quick_length(c, d)

  require c.abs() <= 4.0, d.abs() <= 4.0, x.abs() <= 1.0, y.abs() <= 1.0

  claim 0.0 <= size <= 6.0
  claim square(c, d) <= size * size * (1.0 + 8.0 * ulp) + 1e-44
  claim square(c * x + d * y, d * x - c * y)
    <= size * size * square(x, y) * (1.0 + 32.0 * ulp) + 1e-42
}

proof fn cauchy_schwarz(a: F64, b: F64, x: F64, y: F64) {
  require a.abs() <= 8.0, b.abs() <= 8.0, x.abs() <= 8.0, y.abs() <= 8.0
  claim (a * x + b * y) * (a * x + b * y)
    <= square(a, b) * square(x, y) * (1.0 + 14.0 * ulp) + 1e-42
}

// `p` and `q` are the squared lengths of two lines, and `dot` is their dot product.
proof fn dot_is_bounded(dot: F64, p: F64, q: F64, r: F64, f: F64, n: F64) {
  require dot.abs() <= 128.0, 0.0 <= r <= 6.0, 0.0 <= f <= 6.0, 0.0 <= n <= 2.0
  require 0.0 <= p <= r * r * n * (1.0 + 32.0 * ulp) + 1e-42
  require 0.0 <= q <= f * f * n * (1.0 + 32.0 * ulp) + 1e-42
  require dot * dot <= p * q * (1.0 + 14.0 * ulp) + 1e-42

  claim dot <= r * f * n * (1.0 + 60.0 * ulp) + 1e-19

  roots_keep_order(dot, r * f * n)
}

proof fn roots_keep_order(a: F64, b: F64) {
  require a.abs() <= 128.0, 0.0 <= b <= 128.0, a * a <= b * b * (1.0 + 104.0 * ulp) + 1e-39
  claim a <= b * (1.0 + 60.0 * ulp) + 1e-19
}

proof fn image_splits_in_two(xx: F64, xy: F64, yx: F64, yy: F64, x: F64, y: F64) {
  spec a = xx + yy
  spec b = yx - xy
  spec c = xx - yy
  spec d = yx + xy
  spec dot = (a * x - b * y) * (c * x + d * y) + (b * x + a * y) * (d * x - c * y)

  require xx.abs() <= 2.0,
    xy.abs() <= 2.0,
    yx.abs() <= 2.0,
    yy.abs() <= 2.0,
    x.abs() <= 1.0,
    y.abs() <= 1.0

  claim 4.0 * square(xx * x + xy * y, yx * x + yy * y)
    <= (square(a, b) + square(c, d)) * square(x, y) * (1.0 + 100.0 * ulp) + 2.0 * dot + 1e-30
}

// `image` and `n` are the squared lengths after and before the map, and `r` and `f` are the sizes.
proof fn sizes_add_up(image: F64, p: F64, q: F64, dot: F64, r: F64, f: F64, n: F64) {
  spec stretch = rounded_up((r + f) / 2.0) + underflow

  require dot.abs() <= 128.0,
    0.0 <= r <= 6.0,
    0.0 <= f <= 6.0,
    0.0 <= n <= 2.0,
    0.0 <= image <= 64.0
  require 0.0 <= p <= r * r * (1.0 + 8.0 * ulp) + 1e-44,
    0.0 <= q <= f * f * (1.0 + 8.0 * ulp) + 1e-44
  require dot <= r * f * n * (1.0 + 60.0 * ulp) + 1e-19
  require 4.0 * image <= (p + q) * n * (1.0 + 100.0 * ulp) + 2.0 * dot + 1e-30

  claim image <= stretch * stretch * n * (1.0 + 1e-14) + 1e-18

  spec squares = (r * r + f * f) * n * (1.0 + 124.0 * ulp) + 1e-40
  spec cross = r * f * n * (1.0 + 60.0 * ulp) + 1e-19
  sums_keep_order((p + q) * n * (1.0 + 100.0 * ulp), dot, squares, cross)
  square_of_sum(image, r, f, n)
}

proof fn sums_keep_order(a: F64, b: F64, x: F64, y: F64) {
  require -1e3 <= a <= x <= 1e3, -1e3 <= b <= y <= 1e3
  claim a + 2.0 * b + 1e-30 <= x + 2.0 * y + 1e-30
}

proof fn square_of_sum(image: F64, r: F64, f: F64, n: F64) {
  spec squares = (r * r + f * f) * n * (1.0 + 124.0 * ulp) + 1e-40
  spec cross = r * f * n * (1.0 + 60.0 * ulp) + 1e-19
  spec stretch = rounded_up((r + f) / 2.0) + underflow

  require 0.0 <= r <= 6.0, 0.0 <= f <= 6.0, 0.0 <= n <= 2.0
  require 0.0 <= image <= 64.0, 4.0 * image <= squares + 2.0 * cross + 1e-30

  claim image <= stretch * stretch * n * (1.0 + 1e-14) + 1e-18
}

proof fn half_is_short(a: F64, b: F64, x: F64, y: F64) {
  require x.abs() <= 2.0, y.abs() <= 2.0, a.abs() <= 4.0, b.abs() <= 4.0
  require x.abs() <= a.abs() * (0.5 + 2.0 * ulp) + 1e-40,
    y.abs() <= b.abs() * (0.5 + 2.0 * ulp) + 1e-40
  require quick_length(a, b) <= 2.0 - 5e-15

  claim square(x, y) < 1.0 - 1e-15
}
