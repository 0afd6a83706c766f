// Every call, on cycles, positions and weights of any size.
import circular { Baseline, Cycle, HighestRate, Opposites, Sample, Share, TestResult }
import random { Rng }

fn expect_sane(found: TestResult) {
  expect found.statistic.is_finite() and 0.0 <= found.p_value <= 1.0
}

fn try_every_summary(sample: Sample, confidence: F64) {
  spread = sample.spread()
  expect 0.0 <= spread.resultant_length <= 1.0
  expect (sample.mean() is not none) == spread.standard_deviation.is_finite()
  if sample.mean() is some(mean) { expect 0.0 <= mean < F64(sample.cycle.length) }
  if sample.mean_interval(confidence) is some(interval) { expect interval.margin > 0.0 }

  bounds = sample.spread_interval(confidence)
  expect 0.0 <= bounds.tightest.variance <= spread.variance <= bounds.widest.variance <= 1.0
  if sample.medians() is :arcs(arcs) {
    expect sample.median_interval(confidence).contains(arcs[0].start)
  }

  expect not sample.shortest_arcs(Share(2, 3)).is_empty()
  for found in [sample.rayleigh_test(), sample.v_test(-1), sample.watson_test()] {
    expect_sane(found)
  }
}

fn try_every_comparison(groups: [Sample]) {
  if groups.all(group => group.mean_interval() is not none) {
    expect_sane(circular.compare_means(groups))
    expect circular.mean_difference(groups[0], groups[1]).margin > 0.0
  }

  if groups.all(group => group.total_weight() > 1) { expect_sane(circular.compare_spreads(groups)) }
  if groups[0].total_weight() <= Int.max_value() - groups[1].total_weight() {
    expect_sane(circular.compare_distributions(groups))
  } else {
    expect circular.compare_distributions(groups) fails :total_weight_too_large
  }
}

// A number from 1 to most, that's often tiny, often near the top and otherwise of any magnitude.
fn awkward_number(edit rng: Rng, most: Int) -> Int {
  match rng.below(3) {
    0 => 1 + rng.below(min(most, 6))
    1 => most - rng.below(min(most, 3))
    else => 1 + (rng.below(most) >> rng.below(63))
  }
}

fn awkward_observations(edit rng: Rng, cycle: Cycle) -> List<(Int, Int)> {
  count = 1 + rng.below(5)
  List.filled_by(count, _ => {
    position = cycle.length / (1 + rng.below(4)) - awkward_number(edit rng, Int.max_value())
    (position, awkward_number(edit rng, Int.max_value() / count))
  })
}

fn awkward_sample(edit rng: Rng, cycle: Cycle) -> Sample {
  Sample.weighted(cycle, awkward_observations(edit rng, cycle))
}

test "no input overflows, or gives an answer that's out of range" (
  seed: Int,
  opposites: Opposites,
) {
  var rng = random.new(seed)
  for confidence in [1e-300, 0.5, 0.95, 1.0.nextafter(0.0)] {
    for _ in 0..10 {
      cycle = Cycle(awkward_number(edit rng, Int.max_value()), opposites)
      groups = [awkward_sample(edit rng, cycle), awkward_sample(edit rng, cycle)]
      try_every_summary(groups[0], confidence)
      try_every_comparison(groups)
    }
  }
}

fn turned_back(cycle: Cycle, observations: [(Int, Int)], turn: Int) -> Sample {
  turned = observations.map(((at, weight)) => (at.floor_mod(cycle.length) - turn, weight))
  Sample.weighted(cycle, turned)
}

// Reverses the groups' order and rotates them, and compares their means before and after.
fn expect_same_means(cycle: Cycle, groups: [List<(Int, Int)>], turn: Int) {
  before = groups.map(group => Sample.weighted(cycle, group))
  after = groups.reversed().map(group => turned_back(cycle, group, turn))
  p_value = circular.compare_means(before).p_value
  expect circular.compare_means(after).p_value.is_near(p_value, 1e-5)

  margin = circular.mean_difference(before[0], before[groups.size - 1]).margin
  expect circular.mean_difference(after[0], after[groups.size - 1]).margin
    .is_near(margin, 1e-4 * margin)
}

test "swapping and rotating groups of any weight changes neither p-value" (seed: Int) {
  var rng = random.new(seed)
  for _ in 0..20 {
    cycle = Cycle(awkward_number(edit rng, Int.max_value()))
    groups = List.filled_by(2, _ => awkward_observations(edit rng, cycle))
    turn = rng.below(cycle.length)
    before = groups.map(group => Sample.weighted(cycle, group))
    after = groups.reversed().map(group => turned_back(cycle, group, turn))
    if before.all(group => group.total_weight() > 1) {
      spreads = circular.compare_spreads(before).p_value
      expect circular.compare_spreads(after).p_value.is_near(spreads, 1e-5)
    }

    if before[0].total_weight() <= Int.max_value() - before[1].total_weight() {
      distributions = circular.compare_distributions(before).p_value
      expect circular.compare_distributions(after).p_value.is_near(distributions, 1e-5)
    }
  }
}

test "reordering and rotating groups of any weight changes no comparison of means" (seed: Int) {
  var rng = random.new(seed)
  for _ in 0..50 {
    cycle = Cycle(awkward_number(edit rng, Int.max_value()))
    groups = List.filled_by(2 + rng.below(3), _ => awkward_observations(edit rng, cycle))
    if groups.all(group => Sample.weighted(cycle, group).mean_interval() is not none) {
      expect_same_means(cycle, groups, rng.below(cycle.length))
    }
  }
}

test "the order of groups doesn't matter when one's spread is known to more digits than a float has" {
  groups = [
    [(0, 6), (1, 1_844_674_407_370_955_470), (2, 1_844_674_407_370_955_161)],
    [(0, 2), (2, 128), (3, 5)],
  ]

  turn = each(0..4)
  before = groups.map(group => Sample.weighted(Cycle(4), group))
  after = groups.reversed().map(group => {
    Sample.weighted(Cycle(4), group.map(((at, weight)) => (at + turn, weight)))
  })

  spreads = circular.compare_spreads(before).p_value
  expect spreads > 1e-4 and circular.compare_spreads(after).p_value.is_near(spreads, 1e-9)
}

test "the order of groups doesn't matter when one's mean is known to more digits than a float has" {
  cycle = Cycle(75_096_772_383_815)
  loose = [(38_579_582_843_764, 140), (25_032_257_461_266, 5), (18_774_193_095_948, 3)]
  sure = [(38_579_582_843_766, 1_363_061_883)]
  expect_same_means(cycle, [loose, sure], 8_328_439_276_131)
}

test "rotation doesn't matter when a group's peaks are opposite to more digits than a float has" {
  cycle = Cycle(Int.max_value() - 1)
  peaks = [(0, 4_611_686_018_427_387_903), (4_611_686_018_427_387_897, 8_303_339_758_038_978)]
  expect_same_means(cycle, [peaks, [(0, Int.max_value())]], 3_898_255_777_866_246_586)
}

// Exposure at a few awkward positions, and at three neighbors so that there are enough.
fn awkward_exposures(edit rng: Rng, cycle: Cycle) -> List<(Int, Int)> {
  first = rng.below(cycle.length - 2)
  neighbors = List.filled_by(3, step => (first + step, awkward_number(edit rng, 1 << 60)))
  neighbors + awkward_observations(edit rng, cycle).map(((at, weight)) => (at, 1 + weight / 2))
}

// Counts at the same positions, which are often 0 or close to the exposure.
fn awkward_counts(edit rng: Rng, exposures: [(Int, Int)]) -> List<(Int, Int)> {
  is_close = rng.chance(0.3)
  var counts = exposures.map(((at, exposure)) => {
    if is_close { return (at, exposure) }
    (at, rng.below(2) * awkward_number(edit rng, 1 << 59))
  })

  counts[rng.below(counts.size)].1 += 1
  counts
}

fn every_test_against(sample: Sample, baseline: Baseline, toward: Int) -> List<TestResult> {
  [
    sample.rayleigh_test_against(baseline),
    sample.v_test_against(baseline, toward),
    sample.watson_test_against(baseline),
  ]
}

test "no baseline overflows, or gives an answer that's out of range" (
  seed: Int,
  opposites: Opposites,
) {
  var rng = random.new(seed)
  for confidence in [1e-300, 0.5, 0.95, 1.0.nextafter(0.0)] {
    cycle = Cycle(4 + awkward_number(edit rng, Int.max_value() - 4), opposites)
    exposures = awkward_exposures(edit rng, cycle)
    baseline = Baseline(cycle, exposures)
    sample = Sample.weighted(cycle, awkward_counts(edit rng, exposures))
    for found in every_test_against(sample, baseline, exposures[rng.below(exposures.size)].0) {
      expect_sane(found)
    }

    wave = sample.wave(baseline)
    expect wave.level.is_finite() and wave.amplitude.is_finite() and wave.amplitude >= 0.0
    peak = wave.peak else continue
    period = F64(cycle.length) / if opposites == :same { 2.0 } else { 1.0 }
    expect 0.0 <= peak < period
    interval = sample.peak_interval(baseline, confidence) else continue
    expect 0.0 <= interval.start < period and 0.0 <= interval.end < period
    expect (peak - interval.start).floor_mod(period)
      <= (interval.end - interval.start).floor_mod(period)
  }
}

test "rotating a baseline of any weight changes no figure but the peak" (seed: Int) {
  var rng = random.new(seed)
  for _ in 0..5 {
    cycle = Cycle(4 + awkward_number(edit rng, Int.max_value() - 4))
    exposures = awkward_exposures(edit rng, cycle)
    counts = awkward_counts(edit rng, exposures)
    (turn, toward) = (rng.below(cycle.length), rng.below(cycle.length))
    (sample, baseline) = (Sample.weighted(cycle, counts), Baseline(cycle, exposures))
    turned = turned_back(cycle, counts, turn)
    turned_baseline =
      Baseline(cycle, exposures.map(((at, weight)) => (at.floor_mod(cycle.length) - turn, weight)))

    after = every_test_against(turned, turned_baseline, toward - turn)
    for index, before in every_test_against(sample, baseline, toward) {
      expect after[index].statistic.is_near(before.statistic, 1e-6 * (1.0 + before.statistic.abs()))
      expect after[index].p_value.is_near(before.p_value, 1e-5)
    }

    (wave, turned_wave) = (sample.wave(baseline), turned.wave(turned_baseline))
    expect turned_wave.amplitude.is_near(wave.amplitude, 1e-8 * wave.amplitude)
    expect turned_wave.level.is_near(wave.level, 1e-8 * (wave.level.abs() + wave.amplitude))
    expect (wave.peak is none) == (turned_wave.peak is none)
    if wave.peak is some(from) and turned_wave.peak is some(to) {
      turns = (to + F64(turn) - from) / F64(cycle.length)
      expect turns.is_near(turns.round(), 1e-8)
    }
  }
}

fn expect_sane_rate(found: HighestRate) {
  expect not found.positions.is_empty() and 0.0 <= found.p_value <= 1.0
  expect found.ratio.is_finite() and found.ratio >= 1.0
}

test "every sample has a highest rate, with a baseline or without" (
  seed: Int,
  opposites: Opposites,
) {
  var rng = random.new(seed)
  for _ in 0..20 {
    any_cycle = Cycle(awkward_number(edit rng, Int.max_value()), opposites)
    expect_sane_rate(awkward_sample(edit rng, any_cycle).highest_rate())

    cycle = Cycle(4 + awkward_number(edit rng, Int.max_value() - 4), opposites)
    exposures = awkward_exposures(edit rng, cycle)
    sample = Sample.weighted(cycle, awkward_counts(edit rng, exposures))
    expect_sane_rate(sample.highest_rate_against(Baseline(cycle, exposures)))
  }
}
