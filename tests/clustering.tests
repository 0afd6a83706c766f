import circular { Cycle, Sample }
import math
import random
import ./chances { chance_below, chance_that, expect_few_alarms, measured }
import ./helpers { Small, agrees, hours }
import ./populations { even, flat, times_of_day }

test "the Rayleigh and V tests agree with their textbook formulas" {
  sample = Sample(Cycle(360), [45, 55, 81, 96, 110, 117, 132, 154])
  expect agrees(sample.rayleigh_test().statistic, 5.44787461093)
  expect agrees(sample.rayleigh_test().p_value, 0.00185163750772)
  expect agrees(sample.v_test(90).statistic, 3.26034208934)
  expect agrees(sample.v_test(90).p_value, 0.000556389557551)
  expect sample.v_test(270).p_value > 0.99
}

test "only Watson's test sees two rush hours that cancel out" {
  sample = Sample.weighted(Cycle(24), [(7, 20), (19, 20)])
  expect sample.rayleigh_test().p_value == 1.0 and sample.v_test(7).p_value == 0.5
  expect sample.watson_test().p_value < 0.001
}

test "equal counts aren't a cluster, however large they are" {
  length = each(1, 2, 7, 24)
  sample = Sample.weighted(Cycle(length), List.filled_by(length, day => (Int(day), 1 << 55)))
  expect sample.rayleigh_test().p_value == 1.0 and sample.watson_test().p_value == 1.0
}

test "one value isn't a cluster" {
  expect hours([5]).rayleigh_test().p_value == 1.0 and hours([5]).watson_test().p_value == 1.0
}

test "six of ten on a cycle of 3 has about its binomial chance" {
  sample = Sample.weighted(Cycle(3), [(0, 2), (1, 6), (2, 2)])
  expect sample.v_test(1).p_value.is_near(0.0766, 0.005)
}

test "Watson's statistic is what a walk over every position finds" (small: Small) {
  observations = small.observations()
  directions = small.directions()
  total = F64(observations.sum(((_, weight)) => weight))
  size = F64(directions.size)
  var excesses = List<F64>(), excess = 0.0
  for position in directions {
    here = observations.filter(((at, _)) => small.halves_forward(at, position) == 0)
    excess += F64(here.sum(((_, weight)) => weight)) / total - 1.0 / size
    excesses.push(excess)
  }

  mean = math.sum(excesses) / size
  expected = total * math.sum_of(excesses, each => (each - mean).powi(2)) / size
  expect small.sample().watson_test().statistic.is_near(expected, 1e-9)
}

test "random data rarely looks clustered" {
  (cycle, count) = (Cycle(each(2, 3, 4, 7, 24, 86_400)), each(2, 10, 100))
  samples = flat(cycle).drawn(count, seed: 1, draws: 1000)
  for alarms in [
    chance_that(samples, sample => sample.rayleigh_test().p_value < 0.05),
    chance_that(samples, sample => sample.v_test(1).p_value < 0.05),
    chance_that(samples, sample => sample.watson_test().p_value < 0.05),
  ] {
    expect alarms <= 0.075
    if count == 100 { expect alarms >= 0.025 }
  }
}

type ClusterTest = rayleigh | v | watson

fn ClusterTest.p_value(self, sample: Sample) -> F64 {
  match self {
    :rayleigh => sample.rayleigh_test().p_value
    :v => sample.v_test(0).p_value
    :watson => sample.watson_test().p_value
  }
}

fn ClusterTest.expect_few_alarms(self, length: Int, count: Int) {
  outcomes = measured(even(length).every_sample(count), sample => @p_value(sample))
  expect chance_below(F64.infinity(), outcomes).is_near(1.0, 1e-9)
  expect_few_alarms(outcomes)
}

// These are the coarsest cases, where a smooth formula fits worst.
test "a few random values on a short cycle rarely look clustered, at any level" {
  set_time_limit(120s)
  (length, most) =
    each((2, 120), (3, 50), (4, 20), (5, 14), (6, 10), (7, 10), (8, 7), (12, 5), (24, 3))
  method = each(ClusterTest.all)
  for count in 1..=most { method.expect_few_alarms(length, count) }
}

test "two random values rarely look clustered, at any level" {
  set_time_limit(120s)
  method = each(ClusterTest.all)
  for length in 1..=60 { method.expect_few_alarms(length, 2) }
}

test "drawn random data rarely looks clustered, at any level" {
  set_time_limit(120s)
  cycle = each(
    Cycle(7),
    Cycle(24),
    Cycle(24, :same),
    Cycle(365, :same),
    Cycle(86_400),
    Cycle(Int.max_value()),
  )
  count: Size = each(4, 10, 50)
  samples = flat(cycle).drawn(count, seed: 14, draws: 10_000)
  for method in ClusterTest.all {
    outcomes = measured(samples, sample => method.p_value(sample))
    expect_few_alarms(outcomes)

    // A test that never gave a small p-value would keep those bounds too.
    if count == 50 { expect chance_below(0.01, outcomes) >= 0.005 }
  }
}

test "thirty values within a few hours nearly always look clustered at the 0.1% level" {
  method = each(ClusterTest.all)
  samples = times_of_day(0.0, 3.0).drawn(30, seed: 15, draws: 500)
  expect chance_that(samples, sample => method.p_value(sample) < 0.001) >= 0.98
}
