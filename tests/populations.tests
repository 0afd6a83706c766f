// Populations that are made of a few peaks, and the samples that could be drawn from them.
import circular { Cycle, Sample }
import math { tau }
import random { Rng }
import ./chances { drawn_ways, ways_to_fall }

// Its share of a population is its weight over all the peaks' weight. If it has a standard
// deviation, it's a normal distribution that's rounded to whole positions.
pub data Peak { at: Int, weight: Int, deviation: F64 = 0.0 }

pub data Population { length: Int, peaks: List<Peak> }

// Takes (position, weight) pairs.
pub fn sharp(length: Int, peaks: [(Int, Int)]) -> Population {
  Population { length, peaks: peaks.map(((at, weight)) => Peak { at, weight }) }
}

pub const several_peaks: List<Population> = [
  sharp(24, [(7, 50), (18, 50)]),
  sharp(24, [(7, 60), (19, 40)]),
  sharp(24, [(7, 60), (16, 40)]),
  sharp(24, [(7, 51), (19, 49)]),
  sharp(360, [(0, 50), (178, 50)]),
  sharp(360, [(11, 41), (149, 33), (214, 26)]),
]

pub const two_rush_hours = Population {
  length: 1440,
  peaks: [
    Peak { at: 420, weight: 1, deviation: 30.0 },
    Peak { at: 1080, weight: 1, deviation: 30.0 },
  ],
}

// Up to four peaks that each hold at least a fifth. They often nearly cancel, or else overlap.
pub fn draw_population(edit rng: Rng) -> Population {
  count = 1 + rng.below(4)
  var weights = List.filled(count, 20)
  is_uneven = rng.chance(0.3)
  for _ in 20 * count..100 {
    weights[if is_uneven { 0 } else { rng.below(count) }] += 1
  }

  (apart, reach) = (1440 / (1 + rng.below(count)), 1440 >> rng.below(7))
  has_bells = rng.chance(0.5)
  peaks = List.filled_by(count, index => Peak {
    at: index * apart + rng.below(reach),
    weight: weights[index],
    deviation: if has_bells and rng.chance(0.7) { F64(3 + rng.below(reach / 3)) } else { 0.0 },
  })

  Population { length: 1440, peaks }
}

// The true mean vector, worked out without the package. A bell must be a few positions wide.
fn Population.mean_vector(self) -> (F64, F64) {
  step = tau / F64(@length)
  rounding = (step / 2.0).sin() / (step / 2.0)
  var x = 0.0, y = 0.0
  for peak in @peaks {
    share = F64(peak.weight) / F64(@peaks.sum(each => each.weight))
    length = if peak.deviation == 0.0 {
      1.0
    } else {
      rounding * (-(step * peak.deviation).powi(2) / 2.0).exp()
    }

    x += share * length * (step * F64(peak.at)).cos()
    y += share * length * (step * F64(peak.at)).sin()
  }

  (x, y)
}

pub fn Population.mean(self) -> F64 {
  (x, y) = @mean_vector()
  y.atan2(x) / tau * F64(@length)
}

pub fn Population.resultant_length(self) -> F64 {
  (x, y) = @mean_vector()
  x.hypot(y)
}

// Samples of this size, with their chances. Those are exact if there are few enough to list, and
// otherwise the samples are seeded draws.
pub fn Population.samples(self, count: Size) -> List<(Sample, F64)> {
  odds = @peaks.map(peak => F64(peak.weight))
  if @peaks.any(peak => peak.deviation > 0.0) { return @samples_with_bells(odds, count) }
  is_listed = @peaks.size <= 2 or (@peaks.size == 3 and count <= 100) or count <= 12
  ways = if is_listed { ways_to_fall(odds, count) } else { drawn_ways(odds, count, draws) }
  ways.map(((counts, chance)) => {
    observations = List.filled_by(counts.size, index => (@peaks[index].at, counts[index]))
    (Sample.weighted(Cycle(@length), observations), chance)
  })
}

fn Population.samples_with_bells(self, odds: [F64], count: Size) -> List<(Sample, F64)> {
  var rng = random.new(24)
  List.filled_by(draws, _ => {
    positions = List.filled_by(count, _ => {
      peak = @peaks[rng.weighted(odds) else panic("there's weight")]
      peak.at + ((peak.deviation * rng.normal()).round().to_int() else panic("it's finite"))
    })

    (Sample(Cycle(@length), positions), 1.0 / F64(draws))
  })
}

const draws = 4000
