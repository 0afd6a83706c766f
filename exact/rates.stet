// Finds the highest of some rates. They're compared as fractions, since floats would make false
// ties.
import ./ring { Point }
import ./tally { Mark, Weight, weight_below, weight_of, weight_on }

part lemmas/rates

// What was observed at a point, over its exposure.
pub data Rate { point: Point, count: Weight, exposure: Weight }

fn Rate.exceeds(self, other: Rate) -> Bool {
  i128(@count) * other.exposure > i128(other.count) * @exposure
}

// Returns every rate that no other exceeds, in the order given.
pub fn highest(rates: [Rate]) -> List<Rate> {
  require rates.size > 0
  claim result.size > 0
  claim every rate in result { rates.has(rate) and rate.is_highest_of(rates) }
  claim every rate in rates {
    if rate.is_highest_of(rates) { result.has(rate) }
  }

  claim if have_rising_points(rates) { have_rising_points(result) }

  var top = rates[0]
  for at, rate in rates {
    // A rate that beats the highest so far also beats all that came before.
    invariant rates.has(top) and top.is_highest_of(rates[..at])

    if rate.exceeds(top) { top = rate }
  }

  prove every rate in rates { (not top.exceeds(rate)) == rate.is_highest_of(rates) }

  rates.filter(rate => not top.exceeds(rate))
}

// How many times the overall rate this one is. It's exactly 1 if they're the same.
pub fn Rate.ratio_to(self, total_count: Weight, total_exposure: Weight) -> F64 {
  F64(i128(@count) * total_exposure) / F64(i128(total_count) * @exposure)
}

pub spec fn Rate.is_at_least(self, other: Rate) -> Bool {
  @count * other.exposure >= other.count * @exposure
}

pub spec fn Rate.is_highest_of(self, rates: [Rate]) -> Bool {
  every other in rates { @is_at_least(other) }
}

pub spec fn have_rising_points(rates: [Rate]) -> Bool {
  every j in 0..rates.size {
    every i in 0..j { rates[i].point < rates[j].point }
  }
}

pub spec fn count_of(rates: [Rate]) -> Int { rates.sum(rate => rate.count) }
pub spec fn exposure_of(rates: [Rate]) -> Int { rates.sum(rate => rate.exposure) }
