// How the tests count chances, and the bounds that those have to keep.
//
// A test lists its outcomes, each with its chance. Those are exact if the outcomes can all be
// listed, and equal if they're seeded draws. It then adds up the chances of those that it's about.
import random { Rng }

pub const most_alarms_at_5_percent = 0.08
pub const most_misses_at_95_percent = 0.08

// A level of p, and the greatest chance of falling below it when there's nothing to find.
const alarm_bounds = [(0.05, most_alarms_at_5_percent), (0.01, 0.025), (0.001, 0.005)]

// A confidence, and the greatest chance that its interval may have of missing.
const miss_bounds = [(0.95, most_misses_at_95_percent), (0.99, 0.025)]

pub fn expect_few_alarms(p_values: [(F64, F64)]) {
  for (level, most) in alarm_bounds { expect chance_below(level, p_values) <= most }
}

// `holds` says whether an outcome's interval, at a confidence, holds the truth.
pub fn expect_few_misses<T: Any>(outcomes: [(T, F64)], holds: fn(T, F64) -> Bool) {
  for (confidence, most) in miss_bounds {
    expect chance_that(outcomes, outcome => not holds(outcome, confidence)) <= most
  }
}

pub fn chance_that<T: Any>(outcomes: [(T, F64)], is_counted: fn(T) -> Bool) -> F64 {
  outcomes.sum(((outcome, chance)) => if is_counted(outcome) { chance } else { 0.0 })
}

pub fn total_chance<T: Any>(outcomes: [(T, F64)]) -> F64 { chance_that(outcomes, _ => true) }

pub fn chance_below(level: F64, measures: [(F64, F64)]) -> F64 {
  chance_that(measures, measure => measure < level)
}

// Replaces each outcome with a measure of it, such as a p-value.
pub fn measured<T: Any>(outcomes: [(T, F64)], measure: fn(T) -> F64) -> List<(F64, F64)> {
  outcomes.map(((outcome, chance)) => (measure(outcome), chance))
}

pub fn seeded<T: Owned>(seed: Int, draws: Size, draw: fn(edit Rng) -> T) -> List<(T, F64)> {
  var rng = random.new(seed)
  List.filled_by(draws, _ => (draw(edit rng), 1.0 / F64(draws)))
}

// Every way that this many observations could fall at places with these chances, with its exact
// chance. Ways that are no likelier than `negligible` are left out.
pub fn ways_to_fall(chances: [F64], count: Int, negligible: F64 = 1e-9) -> List<(List<Int>, F64)> {
  var ways: List<(List<Int>, F64)> = [([], 1.0)]
  for index, chance in chances {
    others = chances[index + 1..].sum()
    var longer = List<(List<Int>, F64)>()
    for (counts, so_far) in ways {
      left = count - counts.sum()
      for here in 0..=left {
        both = so_far * binomial_chance(here, left, chance, others)
        if both > negligible { longer.push((counts + [here], both)) }
      }
    }

    ways = longer
  }

  ways
}

// The chance of this many hits, where the odds of each try are `hit` to `miss`.
fn binomial_chance(hits: Int, tries: Int, hit: F64, miss: F64) -> F64 {
  (k, rest) = (F64(hits), F64(tries - hits))
  log_orders = (k + rest + 1.0).ln_gamma() - (k + 1.0).ln_gamma() - (rest + 1.0).ln_gamma()
  log_hits = if hits > 0 { k * (hit / (hit + miss)).ln() } else { 0.0 }
  log_misses = if hits < tries { rest * (miss / (hit + miss)).ln() } else { 0.0 }
  (log_orders + log_hits + log_misses).exp()
}

// Seeded draws in the same form, each with an equal chance.
pub fn drawn_ways(chances: [F64], count: Int, draws: Size) -> List<(List<Int>, F64)> {
  seeded(22, draws, (edit rng) => draw_counts(edit rng, chances, count))
}

// How many of these observations fall at each place. It takes little time however many there are.
fn draw_counts(edit rng: Rng, chances: [F64], count: Int) -> List<Int> {
  var counts = List<Int>(), left = count, rest = chances.sum()
  for index, chance in chances {
    is_last = index == chances.size - 1
    here = if is_last {
      left
    } else {
      draw_binomial(edit rng, left, chance, max(rest - chance, 0.0))
    }

    counts.push(here)
    left -= here
    rest -= chance
  }

  counts
}

// Searches outward from the likeliest count.
fn draw_binomial(edit rng: Rng, tries: Int, hit: F64, miss: F64) -> Int {
  if tries == 0 or hit == 0.0 { return 0 }
  likeliest = (F64(tries + 1) * hit / (hit + miss)).floor().to_int_clamped(0, tries)
  var above = binomial_chance(likeliest, tries, hit, miss), below = above
  var high = likeliest, low = likeliest, left = rng.float() - above, found = likeliest
  while left > 0.0 and (high < tries or low > 0) {
    if high < tries and (low == 0 or above >= below) {
      above *= F64(tries - high) / F64(high + 1) * hit / miss
      high += 1
      (found, left) = (high, left - above)
    } else {
      below *= F64(low) / F64(tries - low + 1) * miss / hit
      low -= 1
      (found, left) = (low, left - below)
    }
  }

  found
}
