// The intervals of particular samples. How often intervals miss is in interval_chances.tests.
import circular { Cycle, Sample }
import ./helpers {
  Small, SmallPosition, agrees, day_of, flat_day_plus, holds_length, holds_mean, hours, rounds_to,
}

// All three intervals

test "a confidence that isn't between 0 and 1 is refused" {
  confidence = each(0.0, 1.0, 95.0, -0.5, F64.nan())
  expect hours([5]).mean_interval(confidence) fails :confidence_out_of_range
  expect hours([5]).median_interval(confidence) fails :confidence_out_of_range
  expect hours([5]).spread_interval(confidence) fails :confidence_out_of_range
}

test "one sharp peak has tight intervals" {
  sample = day_of([(6, 40), (7, 120), (8, 40)])
  expect "{sample.median_interval()}" == "7"
  expect sample.mean_interval() is some(interval) and interval.margin < 0.1
  spread = sample.spread_interval()
  expect 0.982 < spread.widest.resultant_length and spread.tightest.resultant_length < 0.990
}

test "a peak that's much busier than the other has tight intervals" {
  sample = day_of([(7, 700), (18, 300)])
  expect "{sample.median_interval()}" == "7"
  expect sample.mean_interval() is some(interval) and interval.margin < 0.25
}

test "one value rules out no spread and no median" {
  interval = hours([5]).spread_interval()
  expect interval.widest.resultant_length == 0.0 and interval.tightest.resultant_length == 1.0
  expect "{hours([5]).median_interval()}" == "everywhere"
}

test "values that all agree don't claim certainty" {
  sample = hours([7, 7, 7])
  expect sample.mean_interval() is some(interval) and interval.margin > 0.5
  expect sample.spread_interval().tightest.variance == 0.0
  expect sample.spread_interval().widest.standard_deviation > 0.5
}

test "axes get the same intervals as directions on half their cycle" {
  cycle = each(Cycle(360, :same), Cycle(180))
  sample = Sample.weighted(cycle, [(170, 3), (0, 4), (185, 3), (20, 2)])
  expect rounds_to(sample.mean(), 1.9745) and rounds_to(sample.spread().standard_deviation, 9.6923)
  interval = sample.mean_interval() else panic("expected one")
  expect rounds_to(interval.start, 174.9915) and rounds_to(interval.end, 8.9576)
  expect "{sample.median_interval()}" == "170 to 5"
}

test "on an odd cycle of axes, intervals may lie between whole positions" {
  sample = Sample.weighted(Cycle(7, :same), [(0, 6), (4, 10), (1, 4)])
  expect rounds_to(sample.mean(), 0.4465) and "{sample.medians()}" == "4"
  interval = sample.mean_interval() else panic("expected one")
  expect rounds_to(interval.start, 0.2636) and rounds_to(interval.end, 0.6294)
  expect "{sample.median_interval()}" == "0 to 4"
  expect sample.median_interval() is :arcs(arcs) and arcs[0].length() == 0.5
}

test "more confidence never gives a narrower interval" (small: Small) {
  sample = small.sample()
  if sample.mean_interval(0.99) is some(outer) {
    expect sample.mean_interval(0.1) is some(inner) and 0.0 < inner.margin < outer.margin
  }

  (narrow, wide) = (sample.spread_interval(0.1), sample.spread_interval(0.99))
  expect 0.0 <= wide.tightest.variance <= narrow.tightest.variance <= sample.spread().variance
  expect sample.spread().variance <= narrow.widest.variance <= wide.widest.variance <= 1.0
}

test "turning the values changes neither the mean's margin nor the spread's interval" (
  small: Small,
  turn: SmallPosition,
) {
  (sample, turned) = (small.sample(), small.sample(turned_by: turn))
  if sample.mean_interval() is some(interval) {
    expect agrees(turned.mean_interval()?.margin, interval.margin)
  }

  (before, after) = (sample.spread_interval(), turned.spread_interval())
  expect after.tightest.variance.is_near(before.tightest.variance, 1e-7)
  expect after.widest.variance.is_near(before.widest.variance, 1e-7)
}

// The mean

test "a tight cluster gets Student's interval, even across 0" {
  interval = Sample(Cycle(1_000_000), [-2, -1, 0, 1, 2]).mean_interval() else panic("expected one")
  expect interval.margin.is_near(2.776445 * 0.5.sqrt(), 1e-5)
  expect interval.end == interval.margin and interval.start == 1e6 - interval.margin
}

test "an uneven split of two rush hours doesn't rule out an even one" {
  sample = day_of([(7, 60), (18, 40)])
  expect rounds_to(sample.mean(), 8.7237)
  expect holds_mean(sample, 0.99, 12.5)
}

test "two thousand values at two rush hours have an interval that's centered on their mean" {
  interval = day_of([(7, 1000), (18, 1000)]).mean_interval() else panic("expected one")
  expect interval.margin < 1.6
  expect (interval.start + interval.margin).is_near(12.5, 1e-9)
  expect (interval.end - interval.margin).is_near(12.5, 1e-9)
}

// The references came from searching for the last direction that a t test doesn't reject.
test "two peaks get the longer side of Fieller's interval, with an allowance if they're uneven" {
  (counts, expected) = each(([(7, 60), (18, 40)], 3.678975), ([(7, 700), (18, 300)], 0.187528))
  expect day_of(counts).mean_interval() is some(interval)
    and interval.margin.is_near(expected, 1e-6)
}

// Which means get an interval

test "a mean that could point anywhere has no interval" {
  expect hours([5]).mean_interval() is none
  expect hours([0, 12]).mean_interval() is none
  expect hours([0, 7, 15]).mean_interval() is none
  expect Sample.weighted(Cycle(360), [(0, 11), (180, 9)]).mean_interval() is none
}

test "a day that Rayleigh's test can't tell from a flat one has a mean, but no interval for it" {
  day = flat_day_plus(16)
  expect rounds_to(day.rayleigh_test().p_value, 0.1016) and day.mean() == 0.0
  expect day.mean_interval() is none and day.mean_interval(0.9) is none
  expect rounds_to(day.mean_interval(0.85)?.margin, 2.8028)
}

test "a 95% interval is first given when Rayleigh's p falls below 0.05" {
  (fainter, clearer) = (flat_day_plus(18), flat_day_plus(19))
  expect rounds_to(fainter.rayleigh_test().p_value, 0.0580) and fainter.mean_interval() is none
  expect rounds_to(clearer.rayleigh_test().p_value, 0.0430)
  expect rounds_to(clearer.mean_interval()?.margin, 3.5309)
}

test "a 99% interval is first given when Rayleigh's p falls below 0.01" {
  (fainter, clearer) = (flat_day_plus(23), flat_day_plus(24))
  expect rounds_to(fainter.rayleigh_test().p_value, 0.0115) and fainter.mean_interval(0.99) is none
  expect rounds_to(fainter.mean_interval()?.margin, 2.6801)
  expect rounds_to(clearer.rayleigh_test().p_value, 0.0080)
  expect rounds_to(clearer.mean_interval(0.99)?.margin, 3.9921)
}

test "nearly flat axes have no interval for their mean" {
  counts = List.filled_by(48, position => (Int(position), 2)) + [(0, 8), (24, 8)]
  expect Sample.weighted(Cycle(48, :same), counts).mean_interval() is none
}

test "a few close values have an interval, though they're too few for Rayleigh's test" {
  pair = Sample(Cycle(360), [10, 12])
  expect rounds_to(pair.rayleigh_test().p_value, 0.1354)
  expect rounds_to(pair.mean_interval()?.margin, 12.8141)
  expect rounds_to(Sample(Cycle(360), [10, 12, 14]).mean_interval(0.99)?.margin, 11.5404)
}

test "Rayleigh's test has a say from ten observations on, counted by weight" {
  nine = day_of([(0, 4), (4, 2), (20, 2), (12, 1)])
  ten = day_of([(0, 5), (5, 2), (19, 2), (12, 1)])
  expect nine.rayleigh_test().p_value > 0.05 and nine.mean_interval() is not none
  expect ten.rayleigh_test().p_value > 0.05 and ten.mean_interval() is none
}

test "even values that all agree have no interval at a level that Rayleigh's test doesn't reach" {
  agreed = day_of([(7, 10)])
  expect 1e-7 < agreed.rayleigh_test().p_value < 1e-6
  expect agreed.mean_interval(1.0 - 1e-6) is not none and agreed.mean_interval(1.0 - 1e-7) is none

  // Where there's only one direction, values can't prefer it. Their p is 1, which is below no
  // level.
  cycle = each(Cycle(1), Cycle(2, :same))
  expect Sample.weighted(cycle, [(0, 1000)]).mean_interval(each(0.95, 1e-300)) is none
}

test "a nearly flat day has an interval exactly when Rayleigh's test finds its peak" {
  confidence = each(0.5, 0.8, 0.95, 0.99, 0.999)
  for extra in 0..=40 {
    day = flat_day_plus(extra)
    expect (day.mean_interval(confidence) is not none)
      == (day.rayleigh_test().p_value < 1.0 - confidence)
  }
}

// The spread

test "the spread's interval allows for two peaks, for strays and for directions that cancel" {
  (counts, confidence, widest, tightest): (List<(Int, Int)>, F64, F64, F64) = each(
    ([(7, 52), (16, 48)], 0.99, 0.2444, 0.4721),
    ([(7, 90), (8, 8), (15, 2)], 0.95, 0.8788, 0.9942),
    ([(7, 50), (19, 50)], 0.95, 0.0, 0.1981),
  )

  interval = day_of(counts).spread_interval(confidence)
  expect rounds_to(interval.widest.resultant_length, widest)
  expect rounds_to(interval.tightest.resultant_length, tightest)
}

test "a nearly even split of two peaks doesn't rule out sixty to forty" {
  expect holds_length(day_of([(7, 52), (19, 48)]), 0.99, 0.2)
  expect holds_length(day_of([(7, 52), (16, 48)]), 0.99, 0.4250)
}

test "a thousand values at opposite peaks still narrow their spread down" {
  interval = day_of([(7, 600), (19, 400)]).spread_interval()
  expect 0.1 < interval.widest.resultant_length < 0.2 < interval.tightest.resultant_length < 0.28
}

test "rounding doesn't decide the spread's interval for two equal peaks" {
  apart = each(1..=11)
  widest = List.filled_by(24, hour => {
    day_of([(hour, 50), (hour + apart, 50)]).spread_interval().widest.variance
  })

  expect widest.all(variance => agrees(variance, widest[0]))
}

// The median

test "a tight cluster's median lies between the usual order statistics" {
  sample = Sample(Cycle(360), List.filled_by(20, index => index - 9))
  expect "{sample.median_interval()}" == "356 to 5"  // These are the 6th and the 15th.
}

test "five values are too few for a 95% interval around the median" {
  expect hours([1, 2, 3, 4, 5]).median_interval() is :everywhere
  expect "{Sample(Cycle(360), [1, 2, 3, 4, 5, 6]).median_interval()}" == "1 to 6"
}

test "a few loose values could all have missed a peak on the far side" {
  expect "{hours([1, 2, 3, 4, 5, 6]).median_interval()}" == "1 to 6, 14 to 17"
  expect "{hours([1, 2, 3, 3, 4, 4, 5, 6]).median_interval()}" == "1 to 6"
}

test "two peaks that nearly face each other don't rule out the far side" {
  interval = Sample.weighted(Cycle(360), [(0, 5), (170, 5)]).median_interval(0.99)
  expect interval.contains(0) and interval.contains(170) and interval.contains(265)
  expect Sample.weighted(Cycle(360), [(0, 15), (179, 15)]).median_interval(0.99).contains(270)
  expect day_of([(7, 5), (18, 5)]).median_interval(0.99).contains(0)
}

test "the far side's arc stops where the sign test rejects, on a cycle of any length" {
  degree = each(1, 1 << 54)
  sample = Sample.weighted(Cycle(360 * degree), [(0, 5), (170 * degree, 5)])
  expect "{sample.median_interval(0.99)}"
    == "0 to {170 * degree}, {180 * degree + 1} to {350 * degree - 1}"
}

test "a median's interval holds every median, and grows with confidence" (small: Small) {
  sample = small.sample()
  (narrow, wide) = (sample.median_interval(0.1), sample.median_interval(0.9))
  for position in 0..small.length {
    if sample.medians().contains(position) { expect narrow.contains(position) }
    if narrow.contains(position) { expect wide.contains(position) }
  }
}

test "three shifts that are about equally busy could each hold the median" {
  interval = day_of([(0, 340), (8, 330), (16, 330)]).median_interval()
  expect "{interval}" == "0, 8, 16"
}

test "a shift that's much busier than the others holds the median" {
  expect "{day_of([(0, 400), (8, 300), (16, 300)]).median_interval()}" == "0"
}

test "a median's interval turns with the values, and its arcs are in order and apart" (
  small: Small,
  turn: SmallPosition,
) {
  confidence = each(0.1, 0.95)
  interval = small.sample().median_interval(confidence)
  turned = small.sample(turned_by: turn).median_interval(confidence)
  directions = small.directions()
  for position in directions {
    expect turned.contains(position + turn) == interval.contains(position)
  }

  var starts = List<Int>()
  for index, position in directions {
    previous = directions[(index - 1).floor_mod(directions.size)]
    if interval.contains(position) and not interval.contains(previous) { starts.push(position) }
  }

  if interval is :arcs(arcs) { expect arcs.map(arc => arc.start) == starts }
}
