// Judges a million distinct positions against a baseline, and fails if that's wrong or takes far
// too long.
import circular { Baseline, Cycle, Sample }
import math { tau }
import random
import ./timing { passes }

const length = 1 << 62

fn is_at(peak: F64?, turns: F64) -> Bool {
  peak is some(position) and (position / F64(length)).is_near(turns, 1e-3)
}

fn main() -> u8 {
  cycle = Cycle(length)

  // Each position's opposite has the same exposure.
  var rng = random.new(1), exposures = List<(Int, Int)>()
  for _ in 0..1 << 19 {
    (position, exposure) = (rng.below(length), 1 + rng.below(1000))
    exposures.extend([(position, exposure), (position + length / 2, exposure)])
  }

  baseline = Baseline(cycle, exposures)
  clear = Sample.weighted(cycle, exposures.map(((position, exposure)) => {
    rate = 10.0 + 5.0 * (tau * F64(position) / F64(length)).sin()
    (position, (rate * F64(exposure)).round().to_int() else panic("it's finite"))
  }))

  // Huge counts that cancel out, but for one observation. This takes long arithmetic.
  var counts = exposures.map(((position, exposure)) => (position, (exposure % 7) << 39))
  counts[0].1 += 1
  faint = Sample.weighted(cycle, counts)
  faint_turns = F64(counts[0].0) / F64(length)

  // Counts in proportion to exposure, and then with one position's doubled.
  in_proportion = exposures.map(((position, exposure)) => (position, 999 * exposure))
  level = Sample.weighted(cycle, in_proportion)
  spiked = Sample.weighted(cycle, in_proportion + [in_proportion[0]])

  results = [
    passes("a clear wave", () => is_at(clear.wave(baseline).peak, 0.25)),
    passes("its interval", () => {
      interval = clear.peak_interval(baseline) else return false
      is_at(interval.start, 0.25) and is_at(interval.end, 0.25)
    }),
    passes("one peak", () => clear.rayleigh_test_against(baseline).p_value < 1e-6),
    passes("a chosen peak", () => clear.v_test_against(baseline, length / 4).p_value < 1e-6),
    passes("any shape", () => clear.watson_test_against(baseline).p_value < 1e-6),
    passes("a faint wave", () => is_at(faint.wave(baseline).peak, faint_turns)),
    passes("the highest rate", () => {
      found = spiked.highest_rate_against(baseline)
      found.positions == [exposures[0].0] and found.p_value < 1e-6
    }),
    passes("rates that all tie", () => {
      found = level.highest_rate_against(baseline)
      found.positions.size == exposures.size and found.ratio == 1.0 and found.p_value == 1.0
    }),
    passes("the busiest positions", () => {
      level.highest_rate().positions.size == exposures.count(((_, exposure)) => exposure == 1000)
    }),
  ]

  if results.all(is_right => is_right) { 0 } else { 1 }
}
