// Populations that are made of a few peaks, and the samples that could be drawn from them.
import circular { Cycle, Sample }
import ./helpers { drawn_ways, ways_to_fall }

// Its share of a population is its weight over all the peaks' weight.
pub data Peak { at: Int, weight: Int }

pub data Population { length: Int, peaks: List<Peak> }

// Takes (position, weight) pairs.
pub fn sharp(length: Int, peaks: [(Int, Int)]) -> Population {
  Population { length, peaks: peaks.map(((at, weight)) => Peak { at, weight }) }
}

// Samples of this size, with their chances. Those are exact if there are few enough to list, and
// otherwise the samples are seeded draws.
pub fn Population.samples(self, count: Size) -> List<(Sample, F64)> {
  odds = @peaks.map(peak => F64(peak.weight))
  is_listed = @peaks.size <= 2 or (@peaks.size == 3 and count <= 100) or count <= 12
  ways = if is_listed { ways_to_fall(odds, count) } else { drawn_ways(odds, count, draws) }
  ways.map(((counts, chance)) => {
    observations = List.filled_by(counts.size, index => (@peaks[index].at, counts[index]))
    (Sample.weighted(Cycle(@length), observations), chance)
  })
}

const draws = 4000

// A confidence, and the greatest chance that its interval may have of missing.
const miss_bounds = [(0.95, 0.08), (0.99, 0.025)]

pub fn expect_few_misses(samples: [(Sample, F64)], holds: fn(Sample, F64) -> Bool) {
  for (confidence, most) in miss_bounds {
    var missed = 0.0
    for (sample, chance) in samples {
      if not holds(sample, confidence) { missed += chance }
    }

    expect missed <= most
  }
}
