// Finds the highest of some rates. They're compared as fractions, since floats would make false
// ties.
import ./ring { Point }
import ./tally { Weight }

// What was observed at a point, over its exposure.
pub data Rate { point: Point, count: Weight, exposure: Weight }

fn Rate.exceeds(self, other: Rate) -> Bool {
  i128(@count) * other.exposure > i128(other.count) * @exposure
}

// Returns every rate that no other exceeds, in the order given.
pub fn highest(rates: [Rate]) -> List<Rate> {
  require rates.size > 0

  var top = rates[0]
  for rate in rates {
    if rate.exceeds(top) { top = rate }
  }

  rates.filter(rate => not top.exceeds(rate))
}

// How many times the overall rate this one is. It's exactly 1 if they're the same.
pub fn Rate.ratio_to(self, total_count: Weight, total_exposure: Weight) -> F64 {
  F64(i128(@count) * total_exposure) / F64(i128(total_count) * @exposure)
}
