// What the tests draw samples from, and the samples that could be drawn.
import circular { Cycle, Opposites, Sample }
import math { tau }
import random { Rng }
import ./chances { drawn_ways, seeded, ways_to_fall }

// How a peak's values lie around its position. They're rounded to whole positions.
pub type Shape =
  | sharp
  | bell(F64)         // A normal distribution with this standard deviation.
  | exponential(F64)  // With this mean.
  | lognormal(F64)    // With this median.
  | von_mises(F64)    // With this concentration.
  | flat

// Its share of a population is its weight over all the peaks' weight.
pub data Peak { at: F64 = 0.0, weight: Int = 1, shape: Shape = :sharp }

pub data Population { length: Int, peaks: List<Peak>, opposites: Opposites = :different }

// Takes (position, weight) pairs.
pub fn sharp(length: Int, peaks: [(Int, Int)]) -> Population {
  Population { length, peaks: peaks.map(((at, weight)) => Peak { at: F64(at), weight }) }
}

// Takes a weight for each position of a cycle.
pub fn with_weights(weights: [Int]) -> Population {
  sharp(weights.size, List.filled_by(weights.size, at => (Int(at), weights[at])))
}

pub fn one_peak(length: Int, shape: Shape, at: F64 = 0.0) -> Population {
  Population { length, peaks: [Peak { at, shape }] }
}

pub fn flat(cycle: Cycle) -> Population {
  Population { ..one_peak(cycle.length, :flat), opposites: cycle.opposites }
}

// It's flat too, but has a sharp peak at each position, so that its samples can be listed.
pub fn even(length: Size) -> Population { with_weights(List.filled(length, 1)) }

// A bell on a cycle of 24.
pub fn whole_hours(center: F64, deviation: F64) -> Population {
  one_peak(24, :bell(deviation), center)
}

// A bell in seconds of the day, though it's described in hours.
pub fn times_of_day(center: F64, deviation: F64) -> Population {
  one_peak(86_400, :bell(3600.0 * deviation), 3600.0 * center)
}

// Whole degrees around 0.
pub fn diffuse(concentration: F64) -> Population { one_peak(360, :von_mises(concentration)) }

// Nine in ten are at hour 0, and the rest at hour 8.
pub const lopsided_hours = sharp(24, [(0, 9), (8, 1)])

// In seconds of the day.
pub const long_tail = one_peak(86_400, :lognormal(600.0))

pub const several_peaks: List<Population> = [
  sharp(24, [(7, 50), (18, 50)]),
  sharp(24, [(7, 60), (19, 40)]),
  sharp(24, [(7, 60), (16, 40)]),
  sharp(24, [(7, 51), (19, 49)]),
  sharp(360, [(0, 50), (178, 50)]),
  sharp(360, [(11, 41), (149, 33), (214, 26)]),
]

pub const two_rush_hours = Population {
  length: 1440,
  peaks: [Peak { at: 420.0, shape: :bell(30.0) }, Peak { at: 1080.0, shape: :bell(30.0) }],
}

// Up to four peaks that each hold at least a fifth. They often nearly cancel, or else overlap.
pub fn draw_population(edit rng: Rng) -> Population {
  count = 1 + rng.below(4)
  var weights = List.filled(count, 20)
  is_uneven = rng.chance(0.3)
  for _ in 20 * count..100 {
    weights[if is_uneven { 0 } else { rng.below(count) }] += 1
  }

  (apart, reach) = (1440 / (1 + rng.below(count)), 1440 >> rng.below(7))
  has_bells = rng.chance(0.5)
  peaks = List.filled_by(count, index => Peak {
    at: F64(index * apart + rng.below(reach)),
    weight: weights[index],
    shape: if has_bells and rng.chance(0.7) {
      :bell(F64(3 + rng.below(reach / 3)))
    } else {
      :sharp
    },
  })

  Population { length: 1440, peaks }
}

pub fn Population.shifted(self, steps: Int) -> Population {
  Population { ..self, peaks: @peaks.map(peak => Peak { ..peak, at: peak.at + F64(steps) }) }
}

fn Population.cycle(self) -> Cycle { Cycle(@length, @opposites) }
fn Population.odds(self) -> List<F64> { @peaks.map(peak => F64(peak.weight)) }
fn Population.is_sharp(self) -> Bool { @peaks.all(peak => peak.shape == :sharp) }

// The true mean vector, worked out without the package. A bell must be a few positions wide.
fn Population.mean_vector(self) -> (F64, F64) {
  step = tau / F64(@length)
  rounding = (step / 2.0).sin() / (step / 2.0)
  var x = 0.0, y = 0.0
  for peak in @peaks {
    share = F64(peak.weight) / @odds().sum()
    length = match peak.shape {
      :sharp => 1.0
      :bell(deviation) => rounding * (-(step * deviation).powi(2) / 2.0).exp()
      else => panic("no test needs this shape's true mean")
    }

    x += share * length * (step * peak.at).cos()
    y += share * length * (step * peak.at).sin()
  }

  (x, y)
}

pub fn Population.mean(self) -> F64 {
  (x, y) = @mean_vector()
  y.atan2(x) / tau * F64(@length)
}

pub fn Population.resultant_length(self) -> F64 {
  (x, y) = @mean_vector()
  x.hypot(y)
}

pub fn Population.draw(self, edit rng: Rng, count: Size) -> Sample {
  odds = @odds()
  positions = List.filled_by(count, _ => {
    index = if odds.size == 1 { 0 } else { rng.weighted(odds) else panic("there's weight") }
    @peaks[index].draw(edit rng, @length)
  })

  Sample(@cycle(), positions)
}

fn Peak.draw(self, edit rng: Rng, length: Int) -> Int {
  offset = match @shape {
    :sharp => 0.0
    :bell(deviation) => deviation * rng.normal()
    :exponential(mean) => -mean * (1.0 - rng.float()).ln()
    :lognormal(median) => median * rng.normal().exp()
    :von_mises(concentration) => draw_von_mises(edit rng, length, concentration)
    :flat => return rng.below(length)
  }

  nearest(@at + offset)
}

fn draw_von_mises(edit rng: Rng, length: Int, concentration: F64) -> F64 {
  loop {
    offset = F64(rng.below(length))
    odds = (concentration * ((tau * offset / F64(length)).cos() - 1.0)).exp()
    if rng.chance(odds) { return offset }
  }
}

fn nearest(position: F64) -> Int { position.round().to_int() else panic("it's finite") }

// Seeded samples of this size, each with an equal chance.
pub fn Population.drawn(self, count: Size, seed: Int, draws: Size) -> List<(Sample, F64)> {
  seeded(seed, draws, (edit rng) => @draw(edit rng, count))
}

// What a group is drawn from, and its size.
pub type Source = (Population, Size)

// The same for several groups at a time.
pub fn drawn_groups(sources: [Source], seed: Int, draws: Size) -> List<(List<Sample>, F64)> {
  seeded(seed, draws, (edit rng) => {
    sources.map(((population, size)) => population.draw(edit rng, size))
  })
}

pub fn Population.in_groups(self, sizes: [Size]) -> List<Source> { sizes.map(size => (self, size)) }

// Takes a count for each peak. They must all be sharp.
fn Population.with_counts(self, counts: [Int]) -> Sample {
  Sample.weighted(@cycle(), List.filled_by(counts.size, at => (nearest(@peaks[at].at), counts[at])))
}

// The population itself as a sample, with its weights as the counts.
pub fn Population.whole(self) -> Sample { @with_counts(@peaks.map(peak => peak.weight)) }

// Every sample of this size, however rare, with its exact chance. The peaks must all be sharp.
pub fn Population.every_sample(self, count: Int) -> List<(Sample, F64)> {
  @samples_of(ways_to_fall(@odds(), count, negligible: 0.0))
}

fn Population.samples_of(self, ways: [(List<Int>, F64)]) -> List<(Sample, F64)> {
  ways.map(((counts, chance)) => (@with_counts(counts), chance))
}

const usual_draws = 4000

// Samples of this size, with their chances. Those are exact if there are few enough to list, and
// otherwise the samples are seeded draws.
pub fn Population.samples(self, count: Size) -> List<(Sample, F64)> {
  if not @is_sharp() { return @drawn(count, seed: 24, draws: usual_draws) }
  is_listed = @peaks.size <= 2 or (@peaks.size == 3 and count <= 100) or count <= 12
  odds = @odds()
  @samples_of(
    if is_listed { ways_to_fall(odds, count) } else { drawn_ways(odds, count, usual_draws) }
  )
}
