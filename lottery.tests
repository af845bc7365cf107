type Weights = List<u8> where 1 <= it.size <= 12

test "evenly spaced numbers are shared out by weight, at any scale" (drawn: Weights, scale: i16) {
  weights = drawn.map(weight => F64(weight) + 0.01)
  lottery = Lottery(weights.map(weight => weight.ln() + F64(scale)))
  expect lottery.log_total.is_near(weights.sum().ln() + F64(scale), 1e-9)

  var wins = List.filled(weights.size, 0.0)
  for i in 0..10_000 { wins[lottery.draw((F64(i) + 0.5) / 10_000.0)] += 1.0 }

  for i, weight in weights {
    expect wins[i].is_near(10_000.0 * weight / weights.sum(), F64(weights.size))
  }
}

test "a negligible weight doesn't win, even at the ends of the range" {
  expect Lottery([-5000.0, 0.0, -5000.0]).draw(each(0.0, 0.5, 1.0)) == 1
}
