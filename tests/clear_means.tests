// Which means get an interval, and so can be compared.
import circular { Cycle, Sample, compare_distributions, compare_means, mean_difference }
import random
import ./chances { chance_that, expect_few_misses }
import ./helpers { Small, day_of, flat_day_plus, rounds_to }
import ./populations { even, flat, sharp }

fn alarms() -> Sample { day_of([(6, 4), (7, 12), (8, 4)]) }

test "a day that Rayleigh's test can't tell from a flat one has a mean, but no interval for it" {
  day = flat_day_plus(16)
  expect rounds_to(day.rayleigh_test().p_value, 0.1016) and day.mean() == 0.0
  expect day.mean_interval() is none and day.mean_interval(0.9) is none
  expect rounds_to(day.mean_interval(0.85)?.margin, 2.8028)
}

test "a 95% interval is first given when Rayleigh's p falls below 0.05" {
  (fainter, clearer) = (flat_day_plus(18), flat_day_plus(19))
  expect rounds_to(fainter.rayleigh_test().p_value, 0.0580) and fainter.mean_interval() is none
  expect rounds_to(clearer.rayleigh_test().p_value, 0.0430)
  expect rounds_to(clearer.mean_interval()?.margin, 3.5309)
}

test "a 99% interval is first given when Rayleigh's p falls below 0.01" {
  (fainter, clearer) = (flat_day_plus(23), flat_day_plus(24))
  expect rounds_to(fainter.rayleigh_test().p_value, 0.0115) and fainter.mean_interval(0.99) is none
  expect rounds_to(fainter.mean_interval()?.margin, 2.6801)
  expect rounds_to(clearer.rayleigh_test().p_value, 0.0080)
  expect rounds_to(clearer.mean_interval(0.99)?.margin, 3.9921)
}

test "a nearly flat day's mean isn't compared, though its distribution is" {
  expect compare_means([alarms(), flat_day_plus(16)]) fails :no_clear_mean(1)
  expect compare_distributions([alarms(), flat_day_plus(16)]).p_value < 1e-6
  expect rounds_to(compare_means([alarms(), flat_day_plus(20)]).p_value, 0.0418)
}

test "a difference needs both means to be clear at its own confidence" {
  found = mean_difference(alarms(), flat_day_plus(23))
  expect rounds_to(found.shift, -7.0) and rounds_to(found.margin, 4.1582)
  expect mean_difference(alarms(), flat_day_plus(23), 0.99) fails :no_clear_mean(1)
}

test "nearly flat axes have no interval for their mean" {
  counts = List.filled_by(48, position => (Int(position), 2)) + [(0, 8), (24, 8)]
  expect Sample.weighted(Cycle(48, :same), counts).mean_interval() is none
}

test "a few close values have an interval, though they're too few for Rayleigh's test" {
  pair = Sample(Cycle(360), [10, 12])
  expect rounds_to(pair.rayleigh_test().p_value, 0.1354)
  expect rounds_to(pair.mean_interval()?.margin, 12.8141)
  expect rounds_to(Sample(Cycle(360), [10, 12, 14]).mean_interval(0.99)?.margin, 11.5404)
}

test "Rayleigh's test has a say from ten observations on, counted by weight" {
  nine = day_of([(0, 4), (4, 2), (20, 2), (12, 1)])
  ten = day_of([(0, 5), (5, 2), (19, 2), (12, 1)])
  expect nine.rayleigh_test().p_value > 0.05 and nine.mean_interval() is not none
  expect ten.rayleigh_test().p_value > 0.05 and ten.mean_interval() is none
}

test "even values that all agree have no interval at a level that Rayleigh's test doesn't reach" {
  agreed = day_of([(7, 10)])
  expect 1e-7 < agreed.rayleigh_test().p_value < 1e-6
  expect agreed.mean_interval(1.0 - 1e-6) is not none and agreed.mean_interval(1.0 - 1e-7) is none

  // Where there's only one direction, values can't prefer it. Their p is 1, which is below no
  // level.
  cycle = each(Cycle(1), Cycle(2, :same))
  expect Sample.weighted(cycle, [(0, 1000)]).mean_interval(each(0.95, 1e-300)) is none
}

test "a nearly flat day has an interval exactly when Rayleigh's test finds its peak" {
  confidence = each(0.5, 0.8, 0.95, 0.99, 0.999)
  for extra in 0..=40 {
    day = flat_day_plus(extra)
    expect (day.mean_interval(confidence) is not none)
      == (day.rayleigh_test().p_value < 1.0 - confidence)
  }
}

test "a comparison refuses the first group whose mean has no interval, and no other" (
  first: Small,
  others: [Small; 2],
) {
  groups = [first, others[0], others[1]].map(small => {
    Small { ..first, first: small.first, rest: small.rest }.sample()
  })

  match groups.find_where(group => group.mean_interval() is none) {
    some(index) => {
      expect compare_means(groups) fails :no_clear_mean(at) and at == index
    }
    none => { _ = compare_means(groups) }
  }

  confidence = each(0.5, 0.95, 0.99)
  match groups[..2].find_where(group => group.mean_interval(confidence) is none) {
    some(index) => {
      expect mean_difference(groups[0], groups[1], confidence) fails :no_clear_mean(at)
        and at == index
    }
    none => { _ = mean_difference(groups[0], groups[1], confidence) }
  }
}

fn chance_of_interval(samples: [(Sample, F64)]) -> F64 {
  chance_that(samples, sample => sample.mean_interval() is not none)
}

// There's no true mean, so any interval is a miss.
fn expect_few_intervals(samples: [(Sample, F64)]) {
  expect_few_misses(samples, (sample, confidence) => sample.mean_interval(confidence) is none)
}

test "values that are drawn evenly rarely get an interval for their mean" {
  set_time_limit(120s)
  cycle = each(Cycle(8), Cycle(24), Cycle(360), Cycle(365, :same), Cycle(Int.max_value()))
  expect_few_intervals(flat(cycle).drawn(each(5, 9, 10, 30, 100, 1000), seed: 20, draws: 10_000))
}

// These are the coarsest cases, and their chances are exact.
test "a few values that are drawn evenly from a short cycle rarely get an interval" {
  set_time_limit(120s)
  (length, most) =
    each((1, 40), (2, 120), (3, 50), (4, 20), (5, 14), (6, 11), (7, 10), (12, 5), (24, 3), (40, 2))
  for count in 1..=most { expect_few_intervals(even(length).every_sample(count)) }
}

const opposite_peaks = sharp(24, [(7, 1), (19, 1)])

// README.md warns of this with these figures.
test "a small sample from peaks that cancel out gets an interval more often than a flat one" {
  expect rounds_to(chance_of_interval(opposite_peaks.every_sample(2)), 0.5)
  expect rounds_to(chance_of_interval(opposite_peaks.every_sample(7)), 0.125)
  expect rounds_to(chance_of_interval(opposite_peaks.every_sample(13)), 0.0923)
}

test "a larger sample from two peaks that cancel out rarely gets an interval" {
  for count in 14..=60 { expect_few_intervals(opposite_peaks.every_sample(count)) }
}
