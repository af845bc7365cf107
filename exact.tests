import ./model { with_one_number }

test "every float is held exactly" (x: F64) {
  if x.is_finite() { expect Exact(x).ratio(Exact(1.0)) == x }
}

test "a result that's rounded once is what floats give" (a: F64, b: F64) {
  if not a.is_finite() or not b.is_finite() { return }
  finite = [a + b, a - b, a * b, a / b].map(x => if x.is_finite() { some(x) } else { none })
  expect Exact(a).plus(Exact(b)).ratio(Exact(1.0)) == finite[0]
  expect Exact(a).minus(Exact(b)).ratio(Exact(1.0)) == finite[1]
  expect Exact(a).times(Exact(b)).ratio(Exact(1.0)) == finite[2]
  expect Exact(a).ratio(Exact(b)) == finite[3]
}

test "a huge term doesn't swallow a tiny one" {
  expect Exact(1e300).plus(Exact(5e-324)).minus(Exact(1e300)).ratio(Exact(1.0)) == 5e-324
}

test "a shifted number converts back to the same float" (x: F64, shift: i16) {
  if x.is_finite() { expect Exact(x).shifted(shift).to_float(shift) == x }
}

test "trimming drops only the low bits" {
  expect Exact(5.75).trimmed(-1).to_float(0) == 5.5
  expect Exact(-5.75).trimmed(-1).to_float(0) == -6.0
  expect Exact(5.75).trimmed(-9).to_float(0) == 5.75
}

test "a map's top bit is that of its largest number, whichever that is" {
  expect ExactAffine(with_one_number(each(0..6), each(5.0, -4.0))).top_bit() == 3
}
