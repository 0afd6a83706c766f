import circular { Arc, Cycle, Opposites, Sample }
import random { Rng }

pub type SmallLength = Int where 1 <= it <= 16
pub type SmallPosition = Int where -40 <= it <= 40
pub type SmallWeight = Int where 0 <= it <= 3

// Generated data on a cycle that's short enough for ties to be common. It's never empty.
pub data Small {
  length: SmallLength,
  opposites: Opposites,
  first: SmallPosition,
  rest: List<(SmallPosition, SmallWeight)>,
}

pub fn Small.cycle(self) -> Cycle { Cycle(@length, @opposites) }

pub fn Small.observations(self) -> List<(Int, Int)> {
  var observations: List<(Int, Int)> = [(@first, 1)]
  for (position, weight) in @rest { observations.push((position, weight)) }
  observations
}

pub fn Small.sample(self, turned_by: Int = 0) -> Sample {
  turned = @observations().map(((position, weight)) => (position + turned_by, weight))
  Sample.weighted(@cycle(), turned)
}

pub fn hours(positions: [Int]) -> Sample { Sample(Cycle(24), positions) }

// Takes (hour, count) pairs.
pub fn day_of(counts: [(Int, Int)]) -> Sample { Sample.weighted(Cycle(24), counts) }

// Four at each hour, and this many more at hour 0.
pub fn flat_day_plus(extra: Int) -> Sample {
  day_of(List.filled_by(24, hour => (Int(hour), 4)) + [(0, extra)])
}

pub fn ends(arcs: [Arc]) -> List<(Int, Int)> { arcs.map(arc => (arc.start, arc.end)) }

// The slow models measure in half units, in which half of any cycle is a whole number. They use
// nothing from the package.
pub fn Small.halves_forward(self, from: Int, to: Int) -> Int {
  (2 * (to - from)).floor_mod(if @opposites == :same { @length } else { 2 * @length })
}

// One position for each direction, in order round the cycle.
pub fn Small.directions(self) -> List<Int> {
  var found = List<Int>()
  for position in 0..@length {
    if found.all(other => @halves_forward(other, position) != 0) { found.push(position) }
  }

  found.sorted_by(position => @halves_forward(0, position))
}

// Whether a number agrees with a reference to nine significant digits.
pub fn agrees(found: F64?, expected: F64) -> Bool {
  found is some(value) and value.is_near(expected, 1e-9 * expected.abs())
}

// Whether a number agrees with a reference that's given to four places.
pub fn rounds_to(found: F64?, expected: F64) -> Bool {
  found is some(value) and value.is_near(expected, 0.00005)
}

// The same for a reference that's given to four significant digits, as a p-value is.
pub fn has_digits(found: F64, expected: F64) -> Bool {
  scale = 10.0.pow(expected.log10().floor() + 1.0)
  rounds_to(found / scale, expected / scale)
}

// Having no interval isn't a miss.
pub fn holds_mean(sample: Sample, confidence: F64, mean: F64) -> Bool {
  interval = sample.mean_interval(confidence) else return true
  (mean - interval.start).floor_mod(F64(sample.cycle.length)) <= 2.0 * interval.margin
}

// The true length is worked out in floats, so it may be a little off.
pub fn holds_length(sample: Sample, confidence: F64, length: F64) -> Bool {
  interval = sample.spread_interval(confidence)
  interval.widest.resultant_length - 1e-14 <= length <= interval.tightest.resultant_length + 1e-14
}
