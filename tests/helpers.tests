import circular { Arc, Cycle, Opposites, Sample }
import random { Rng }

pub type SmallLength = Int where 1 <= it <= 16
pub type SmallPosition = Int where -40 <= it <= 40
pub type SmallWeight = Int where 0 <= it <= 3

// Generated data on a cycle that's short enough for ties to be common. It's never empty.
pub data Small {
  length: SmallLength,
  opposites: Opposites,
  first: SmallPosition,
  rest: List<(SmallPosition, SmallWeight)>,
}

pub fn Small.cycle(self) -> Cycle { Cycle(@length, @opposites) }

pub fn Small.observations(self) -> List<(Int, Int)> {
  var observations: List<(Int, Int)> = [(@first, 1)]
  for (position, weight) in @rest { observations.push((position, weight)) }
  observations
}

pub fn Small.sample(self, turned_by: Int = 0) -> Sample {
  turned = @observations().map(((position, weight)) => (position + turned_by, weight))
  Sample.weighted(@cycle(), turned)
}

pub fn hours(positions: [Int]) -> Sample { Sample(Cycle(24), positions) }

// Takes (hour, count) pairs.
pub fn day_of(counts: [(Int, Int)]) -> Sample { Sample.weighted(Cycle(24), counts) }

// Four at each hour, and this many more at hour 0.
pub fn flat_day_plus(extra: Int) -> Sample {
  day_of(List.filled_by(24, hour => (Int(hour), 4)) + [(0, extra)])
}

pub fn ends(arcs: [Arc]) -> List<(Int, Int)> { arcs.map(arc => (arc.start, arc.end)) }

// The slow models measure in half units, in which half of any cycle is a whole number. They use
// nothing from the package.
pub fn Small.halves_forward(self, from: Int, to: Int) -> Int {
  (2 * (to - from)).floor_mod(if @opposites == :same { @length } else { 2 * @length })
}

// One position for each direction, in order round the cycle.
pub fn Small.directions(self) -> List<Int> {
  var found = List<Int>()
  for position in 0..@length {
    if found.all(other => @halves_forward(other, position) != 0) { found.push(position) }
  }

  found.sorted_by(position => @halves_forward(0, position))
}

// Whether a number agrees with a reference to nine significant digits.
pub fn agrees(found: F64?, expected: F64) -> Bool {
  found is some(value) and value.is_near(expected, 1e-9 * expected.abs())
}

// Whether a number agrees with a reference that's given to four places.
pub fn rounds_to(found: F64?, expected: F64) -> Bool {
  found is some(value) and value.is_near(expected, 0.00005)
}

// The same for a reference that's given to four significant digits, as a p-value is.
pub fn has_digits(found: F64, expected: F64) -> Bool {
  scale = 10.0.pow(expected.log10().floor() + 1.0)
  rounds_to(found / scale, expected / scale)
}

// Seconds of the day, from a normal distribution that wraps around.
pub fn draw_times(edit rng: Rng, count: Size, mean_hour: F64, deviation_hours: F64) -> Sample {
  seconds = List.filled_by(count, _ => {
    (3600.0 * (mean_hour + deviation_hours * rng.normal())).round().to_int()
      else panic("it's finite")
  })

  Sample(Cycle(86_400), seconds)
}

// Every way to share out this many values among the positions, as (position, count) pairs.
fn share_outs(length: Int, count: Int) -> List<List<(Int, Int)>> {
  if length == 1 or count == 0 { return [[(0, count)]] }
  var found = List<List<(Int, Int)>>()
  for here in 0..=count {
    for rest in share_outs(length - 1, count - here) { found.push(rest + [(length - 1, here)]) }
  }

  found
}

// Every way that this many observations could fall at places with these chances, with its exact
// chance. Ways that are rarer than one in a billion are left out.
pub fn ways_to_fall(chances: [F64], count: Int) -> List<(List<Int>, F64)> {
  var ways: List<(List<Int>, F64)> = [([], 1.0)]
  for index, chance in chances {
    others = chances[index + 1..].sum()
    var longer = List<(List<Int>, F64)>()
    for (counts, so_far) in ways {
      left = count - counts.sum()
      for here in 0..=left {
        both = so_far * binomial_chance(here, left, chance, others)
        if both >= 1e-9 { longer.push((counts + [here], both)) }
      }
    }

    ways = longer
  }

  ways
}

// The chance of this many hits, where the odds of each try are `hit` to `miss`.
fn binomial_chance(hits: Int, tries: Int, hit: F64, miss: F64) -> F64 {
  (k, rest) = (F64(hits), F64(tries - hits))
  log_orders = (k + rest + 1.0).ln_gamma() - (k + 1.0).ln_gamma() - (rest + 1.0).ln_gamma()
  log_hits = if hits > 0 { k * (hit / (hit + miss)).ln() } else { 0.0 }
  log_misses = if hits < tries { rest * (miss / (hit + miss)).ln() } else { 0.0 }
  (log_orders + log_hits + log_misses).exp()
}

// Seeded draws in the same form, each with an equal chance.
pub fn drawn_ways(chances: [F64], count: Int, draws: Size) -> List<(List<Int>, F64)> {
  var rng = random.new(22)
  List.filled_by(draws, _ => (draw_counts(edit rng, chances, count), 1.0 / F64(draws)))
}

// How many of these observations fall at each place. It takes little time however many there are.
fn draw_counts(edit rng: Rng, chances: [F64], count: Int) -> List<Int> {
  var counts = List<Int>(), left = count, rest = chances.sum()
  for index, chance in chances {
    is_last = index == chances.size - 1
    here = if is_last {
      left
    } else {
      draw_binomial(edit rng, left, chance, max(rest - chance, 0.0))
    }

    counts.push(here)
    left -= here
    rest -= chance
  }

  counts
}

// Searches outward from the likeliest count.
fn draw_binomial(edit rng: Rng, tries: Int, hit: F64, miss: F64) -> Int {
  if tries == 0 or hit == 0.0 { return 0 }
  likeliest = (F64(tries + 1) * hit / (hit + miss)).floor().to_int_clamped(0, tries)
  var above = binomial_chance(likeliest, tries, hit, miss), below = above
  var high = likeliest, low = likeliest, left = rng.float() - above, found = likeliest
  while left > 0.0 and (high < tries or low > 0) {
    if high < tries and (low == 0 or above >= below) {
      above *= F64(tries - high) / F64(high + 1) * hit / miss
      high += 1
      (found, left) = (high, left - above)
    } else {
      below *= F64(low) / F64(tries - low + 1) * miss / hit
      low -= 1
      (found, left) = (low, left - below)
    }
  }

  found
}

// Every sample of this size that could be drawn evenly from a cycle, with its exact chance.
pub fn even_draws(length: Int, count: Int) -> List<(Sample, F64)> {
  share_outs(length, count).map(counts => {
    log_orders = F64(count + 1).ln_gamma() - counts.sum(((_, here)) => F64(here + 1).ln_gamma())
    (Sample.weighted(Cycle(length), counts), (log_orders - F64(count) * F64(length).ln()).exp())
  })
}

// A level of p, and the greatest chance of falling below it when there's nothing to find.
const bounds = [(0.05, 0.08), (0.01, 0.025), (0.001, 0.005)]

// Takes a measure, such as a p-value, and a chance for each way that things can turn out.
pub fn chance_below(level: F64, outcomes: [(F64, F64)]) -> F64 {
  outcomes.filter(((measure, _)) => measure < level).sum(((_, chance)) => chance)
}

pub fn expect_within_bounds(outcomes: [(F64, F64)]) {
  for (level, most) in bounds { expect chance_below(level, outcomes) <= most }
}
