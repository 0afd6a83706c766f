// Weighted sums that are rounded only once. So they don't depend on where the ring's numbering
// starts, and a million marks are as accurate as a few.
import math
import ../exact/tally { Tally }

// Takes a weight for each item.
pub fn weighted_sum<T: Any>(weights: [F64], items: [T], value_of: fn(T) -> F64) -> F64 {
  sum_of_products(weights.size, at => (weights[at], value_of(items[at])))
}

// The mean over a tally's observations, given the value at each index of its marks.
pub fn mean_over(tally: Tally, value_at: fn(Int) -> F64) -> F64 {
  sum = sum_of_products(tally.marks.size, at => (F64(tally.marks[at].weight), value_at(at)))
  sum / F64(tally.total)
}

fn sum_of_products(count: Size, factors_at: fn(Int) -> (F64, F64)) -> F64 {
  var sum = math.ExactSum.new()
  for at in 0..count {
    (weight, value) = factors_at(at)
    sum.add_product(weight, value)
  }

  sum.value()
}
