// Makes a weighted choice from one random number in constant time, by Walker's alias method.
//
// Weights are given as logarithms, since a deep piece's share of its shape is too small for a
// float.

// Each choice has a column of the same height. It keeps some of that, and another has the rest.
type Column { kept: F64, other: Int }

pub type Lottery {
  columns: List<Column>,
  // The natural logarithm of the sum of the weights.
  pub readonly log_total: F64,
} where columns.size > 0

pub fn Lottery.new(log_weights: [F64]) -> Lottery {
  require log_weights.size > 0, log_weights.all(weight => weight.is_finite())

  largest = log_weights.max() else panic("there's at least one weight")
  weights = log_weights.map(weight => (weight - largest).exp())
  total = weights.sum()

  var heights = weights.map(weight => weight * F64(weights.size) / total)
  var short = List<Int>(), tall = List<Int>()
  for i, height in heights {
    if height < 1.0 { short.push(i) } else { tall.push(i) }
  }

  // A column that's never topped up is full, apart from rounding.
  var columns = List.filled_by(weights.size, i => Column { kept: 1.0, other: i })
  while tall.pop() is some(giver) {
    while heights[giver] >= 1.0 and short.pop() is some(taker) {
      columns[taker] = Column { kept: heights[taker], other: giver }
      heights[giver] -= 1.0 - heights[taker]
    }

    if heights[giver] < 1.0 { short.push(giver) }
  }

  Lottery { columns, log_total: largest + total.ln() }
}

// Returns the position of a weight, given a number from 0 to 1.
pub fn Lottery.draw(self, number: F64) -> Int {
  scaled = number * F64(@columns.size)

  // The clamp gives the number 1 to the last column.
  at = scaled.to_int_clamped(0, @columns.size - 1)
  column = @columns[at]
  if scaled - F64(at) < column.kept { at } else { column.other }
}
