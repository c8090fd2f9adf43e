// Finds where a test turns from false to true, by halving a range of whole numbers.

// Returns a number at which `holds` is true, and just below which it's false. It has to be false
// at `false_at` and true at `true_at`, and is only called between the two.
pub fn first_true(false_at: Int, true_at: Int, holds: fn(Int) -> Bool) -> Int {
  require false_at < true_at
  claim false_at < result <= true_at
  claim result == true_at or holds(result)
  claim result - 1 == false_at or not holds(result - 1)

  var low = false_at, high = true_at
  while high - low > 1 {
    invariant false_at <= low < high <= true_at
    invariant (high == true_at or holds(high)) and (low == false_at or not holds(low))

    middle = low + (high - low) / 2
    if holds(middle) { high = middle } else { low = middle }
  }

  high
}

test "the turn is found wherever it is" {
  turn = each(-4..=9)
  expect first_true(-5, 9, n => n >= turn) == turn
}
