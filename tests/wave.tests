import circular { Baseline, Cycle, Sample, Wave }
import math { tau }
import ./exposures {
  Study, Survey, crashes, daylight, even_day, months, roads, spaced, traffic, vane,
}
import ./helpers { agrees, day_of, hours, rounds_to }

fn Survey.wave(self, counts: [Int]) -> Wave { @sample(counts).wave(@baseline()) }

fn Wave.expect_about(self, level: F64, amplitude: F64, peak: F64) {
  expect rounds_to(@level, level) and rounds_to(@amplitude, amplitude) and rounds_to(@peak, peak)
}

test "births at a steady rate have no peak, until there's one more" {
  expect months().wave(months().times(300).exposures)
    == Wave { level: 300.0, amplitude: 0.0, peak: none }

  var births = months().times(1_000_000_000_000_000).exposures
  expect months().wave(births).peak is none
  births[3] += 1
  expect rounds_to(months().wave(births).peak, 2.9818)
}

test "crashes are commonest at 11, but likeliest for a vehicle at 4" {
  expect rounds_to(traffic().sample(crashes).mean(), 10.9947)
  traffic().wave(crashes).expect_about(30.0, 20.0, 4.0)

  later = traffic().turned(22).times(1000).baseline()
  traffic().turned(-26).sample(crashes).wave(later).expect_about(0.03, 0.02, 2.0)
}

test "rates that aren't a wave get the nearest one" {
  traffic().wave([30, 0, 90, 110, 100, 70]).expect_about(12.2127, 2.5386, 3.3423)
  day_of([(6, 4), (7, 12), (8, 4)]).wave(even_day().baseline()).expect_about(0.1667, 0.3288, 7.0)
}

test "the peak may lie where there's no exposure" {
  counts = [20, 18, 17, 14, 12, 9, 7, 5, 4, 3, 2, 2, 1]
  daylight().wave(counts).expect_about(1.0839, 0.9309, 4.5089)
  expect agrees(daylight().wave(counts).peak, 4.5089495942)
}

test "the wave may dip below zero, and so may its level" {
  wave = spaced(24, 1, [1, 1, 1]).wave([1, 5, 1])
  expect wave.peak == 1.0 and wave.level < 0.0 and agrees(wave.level + wave.amplitude, 5.0)
}

test "opposite peaks leave the wave flat" {
  expect vane().wave([250, 125, 125, 125, 250, 125, 125, 125])
    == Wave { level: 156.25, amplitude: 0.0, peak: none }
}

test "if opposites are the same, the wave goes round twice" {
  sample = Sample.weighted(roads().cycle, [(0, 10), (240, 120), (120, 15), (300, 15)])
  sample.wave(roads().baseline()).expect_about(10.0, 10.0, 60.0)
}

test "a peak on a position is exactly there" {
  turn = each(0..24)
  expect traffic().turned(turn).wave(crashes).peak == F64((4 + turn) % 24)
}

test "a sample that doesn't fit its baseline is refused" {
  baseline = traffic().baseline()
  expect hours([4, 23, 29]).wave(baseline) fails :no_exposure_at(5)
  expect day_of([(4, 1), (5, 0)]).wave(baseline) == hours([4]).wave(baseline)
  expect Sample(each(Cycle(12), Cycle(24, :same)), [4])
    .wave(baseline) fails :different_baseline_cycle
}

test "the refusal names a position as an arc's end would" {
  (odd, even) = (Cycle(7, :same), Cycle(24, :same))
  exposures = [(0, 1), (2, 1), (3, 1)]

  // On a cycle of 7, position 4 is opposite a half, so it comes before 1.
  expect Sample(odd, [1, -3]).wave(Baseline(odd, exposures)) fails :no_exposure_at(4)
  expect Sample(even, [7, 17]).wave(Baseline(even, exposures)) fails :no_exposure_at(5)
}

// Least squares leaves residuals that have nothing in common with a constant, a cosine or a sine.
test "no other wave fits better" (study: Study) {
  (survey, counts) = (study.survey(), study.counts())
  wave = survey.wave(counts)
  expect (wave.peak is none) == (wave.amplitude < 1e-9) and wave.amplitude >= 0.0
  peak = wave.peak else 0.0
  expect 0.0 <= peak < survey.period()

  var total = 0.0, x = 0.0, y = 0.0
  for index, position in survey.positions {
    angle = tau * (F64(position) - peak) / survey.period()
    fitted = F64(survey.exposures[index]) * (wave.level + wave.amplitude * angle.cos())
    residual = F64(counts[index]) - fitted
    total += residual
    x += residual * angle.cos()
    y += residual * angle.sin()
  }

  expect [total, x, y].all(sum => sum.abs() < 1e-8)
}

test "rotation moves only the peak, and the unit of exposure only the rates" (
  study: Study,
  turn: i8,
) {
  (survey, counts) = (study.survey(), study.counts())
  (before, after) = (survey.wave(counts), survey.turned(turn).times(1000).wave(counts))
  expect (1000.0 * after.level).is_near(before.level, 1e-9)
  expect agrees(1000.0 * after.amplitude, before.amplitude)
  expect (before.peak is none) == (after.peak is none)
  if before.peak is some(from) and after.peak is some(to) {
    expect survey.distance(from + F64(turn), to) < 1e-9
  }
}

test "one observation decides the peak among huge peaks that cancel" {
  (extra, heavy) = (each(0..8), 1_000_000_000_000_000_000)
  var counts = [2, 1, 1, 0, 2, 1, 1, 0].map(times => times * heavy)
  counts[extra] += 1
  wave = vane().times(each(1, heavy)).wave(counts)
  expect wave.peak == F64(45 * extra)
  expect agrees(wave.amplitude / wave.level, 2.0 / 8e18)
}

// A wave passes through any three rates, so these can be worked out by hand.
test "a wave is found on exposure that crowds onto one or two spots" {
  (length, half) = (1 << 62, 1 << 61)

  // Rates that rise steadily are the side of a wave, a quarter turn from its peak.
  rising = spaced(length, 1, [1, 1, 1]).wave([1, 2, 3])
  expect agrees(rising.level, 2.0) and agrees(rising.amplitude, F64(length) / tau)
  expect agrees(rising.peak, F64(length / 4))

  // Others are the top of one.
  expect agrees(spaced(length, 1, [1, 1 << 60, 1]).wave([0, 3 << 60, 2]).peak, 1.25)

  ends = Survey { cycle: Cycle(length), positions: [0, 1, half], exposures: [5, 7, 1] }
  expect agrees(ends.wave([5, 7, 3]).amplitude, 1.0) and agrees(ends.wave([5, 7, 3]).level, 2.0)
  expect agrees(ends.wave([5, 7, 3]).peak, F64(half))
}

// These are the terms of (1 - z)^41, as in the test of a mean that's too short for a float.
test "a peak is found even if the amplitude is too small for a float" {
  half = 1 << 61
  var positions = List<Int>(), counts = List<Int>(), binomial = 1
  for power in 0..=41 {
    positions.extend([power, power + half, power + half / 2, power - half / 2])
    counts.extend(if power % 2 == 0 { [binomial, 0, 0, 0] } else { [0, binomial, 0, 0] })
    binomial = binomial * (41 - power) / (power + 1)
  }

  survey = Survey { cycle: Cycle(2 * half), positions, exposures: positions.map(_ => 1) }
  wave = survey.wave(counts)
  expect agrees(wave.peak, 1.5 * F64(half)) and wave.amplitude == 0.0
}
