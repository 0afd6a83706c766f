import circular { Cycle, Sample }
import math
import random
import ./helpers { Small, agrees, hours }

test "the Rayleigh and V tests agree with their textbook formulas" {
  sample = Sample(Cycle(360), [45, 55, 81, 96, 110, 117, 132, 154])
  expect agrees(sample.rayleigh_test().statistic, 5.44787461093)
  expect agrees(sample.rayleigh_test().p_value, 0.00185163750772)
  expect agrees(sample.v_test(90).statistic, 3.26034208934)
  expect agrees(sample.v_test(90).p_value, 0.000556389557551)
  expect sample.v_test(270).p_value > 0.99
}

test "only Watson's test sees two rush hours that cancel out" {
  sample = Sample.weighted(Cycle(24), [(7, 20), (19, 20)])
  expect sample.rayleigh_test().p_value == 1.0 and sample.v_test(7).p_value == 0.5
  expect sample.watson_test().p_value < 0.001
}

test "equal counts aren't a cluster, however large they are" {
  length = each(1, 2, 7, 24)
  sample = Sample.weighted(Cycle(length), List.filled_by(length, day => (Int(day), 1 << 55)))
  expect sample.rayleigh_test().p_value == 1.0 and sample.watson_test().p_value == 1.0
}

test "one value isn't a cluster" {
  expect hours([5]).rayleigh_test().p_value == 1.0 and hours([5]).watson_test().p_value == 1.0
}

test "six of ten on a cycle of 3 has about its binomial chance" {
  sample = Sample.weighted(Cycle(3), [(0, 2), (1, 6), (2, 2)])
  expect sample.v_test(1).p_value.is_near(0.0766, 0.005)
}

test "Watson's statistic is what a walk over every position finds" (small: Small) {
  observations = small.observations()
  directions = small.directions()
  total = F64(observations.sum(((_, weight)) => weight))
  size = F64(directions.size)
  var excesses = List<F64>(), excess = 0.0
  for position in directions {
    here = observations.filter(((at, _)) => small.halves_forward(at, position) == 0)
    excess += F64(here.sum(((_, weight)) => weight)) / total - 1.0 / size
    excesses.push(excess)
  }

  mean = math.sum(excesses) / size
  expected = total * math.sum_of(excesses, each => (each - mean).powi(2)) / size
  expect small.sample().watson_test().statistic.is_near(expected, 1e-9)
}

test "random data rarely looks clustered" {
  length = each(2, 3, 4, 7, 24, 86_400)
  count = each(2, 10, 100)
  var rng = random.new(1), alarms = [0, 0, 0]
  for _ in 0..1000 {
    sample = Sample(Cycle(length), List.filled_by(count, _ => rng.below(length)))
    for index, outcome in [sample.rayleigh_test(), sample.v_test(1), sample.watson_test()] {
      if outcome.p_value < 0.05 { alarms[index] += 1 }
    }
  }

  for found in alarms {
    expect found <= 75
    if count == 100 { expect found >= 25 }
  }
}
