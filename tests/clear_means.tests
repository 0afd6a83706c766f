// Which means get an interval, and so can be compared.
import circular { Cycle, Sample, compare_distributions, compare_means, mean_difference }
import ./helpers { day_of, flat_day_plus }

fn rounds_to(found: F64?, expected: F64) -> Bool {
  found is some(value) and value.is_near(expected, 0.00005)
}

fn alarms() -> Sample { day_of([(6, 4), (7, 12), (8, 4)]) }

test "a day that Rayleigh's test can't tell from a flat one has a mean, but no interval for it" {
  day = flat_day_plus(16)
  expect rounds_to(day.rayleigh_test().p_value, 0.1016) and day.mean() == 0.0
  expect day.mean_interval() is none and day.mean_interval(0.9) is none
  expect rounds_to(day.mean_interval(0.85)?.margin, 2.6058)
}

test "a 95% interval is first given when Rayleigh's p falls below 0.05" {
  (fainter, clearer) = (flat_day_plus(18), flat_day_plus(19))
  expect rounds_to(fainter.rayleigh_test().p_value, 0.0580) and fainter.mean_interval() is none
  expect rounds_to(clearer.rayleigh_test().p_value, 0.0430)
  expect rounds_to(clearer.mean_interval()?.margin, 3.1008)
}

test "a 99% interval is first given when Rayleigh's p falls below 0.01" {
  (fainter, clearer) = (flat_day_plus(23), flat_day_plus(24))
  expect rounds_to(fainter.rayleigh_test().p_value, 0.0115) and fainter.mean_interval(0.99) is none
  expect rounds_to(fainter.mean_interval()?.margin, 2.4534)
  expect rounds_to(clearer.rayleigh_test().p_value, 0.0080)
  expect rounds_to(clearer.mean_interval(0.99)?.margin, 3.2909)
}

test "a nearly flat day's mean isn't compared, though its distribution is" {
  expect compare_means([alarms(), flat_day_plus(16)]) fails :no_clear_mean(1)
  expect compare_distributions([alarms(), flat_day_plus(16)]).p_value < 1e-6
  expect rounds_to(compare_means([alarms(), flat_day_plus(20)]).p_value, 0.0418)
}

test "a difference needs both means to be clear at its own confidence" {
  found = mean_difference(alarms(), flat_day_plus(23))
  expect rounds_to(found.shift, -7.0) and rounds_to(found.margin, 4.1582)
  expect mean_difference(alarms(), flat_day_plus(23), 0.99) fails :no_clear_mean(1)
}

test "nearly flat axes have no interval for their mean" {
  counts = List.filled_by(48, position => (Int(position), 2)) + [(0, 8), (24, 8)]
  expect Sample.weighted(Cycle(48, :same), counts).mean_interval() is none
}

test "a few close values have an interval, though they're too few for Rayleigh's test" {
  pair = Sample(Cycle(360), [10, 12])
  expect rounds_to(pair.rayleigh_test().p_value, 0.1354)
  expect rounds_to(pair.mean_interval()?.margin, 12.8141)
  expect rounds_to(Sample(Cycle(360), [10, 12, 14]).mean_interval(0.99)?.margin, 11.5404)
}
