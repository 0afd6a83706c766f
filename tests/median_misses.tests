// How often a median's interval misses a median that's away from the peaks.
import circular { Cycle, Sample }
import random { Rng }
import ./chances { expect_few_misses }
import ./helpers { day_of }
import ./populations { Population, sharp }

test "two peaks that nearly face each other don't rule out the far side" {
  interval = Sample.weighted(Cycle(360), [(0, 5), (170, 5)]).median_interval(0.99)
  expect interval.contains(0) and interval.contains(170) and interval.contains(265)
  expect Sample.weighted(Cycle(360), [(0, 15), (179, 15)]).median_interval(0.99).contains(270)
  expect day_of([(7, 5), (18, 5)]).median_interval(0.99).contains(0)
}

test "the far side's arc stops where the sign test rejects, on a cycle of any length" {
  degree = each(1, 1 << 54)
  sample = Sample.weighted(Cycle(360 * degree), [(0, 5), (170 * degree, 5)])
  expect "{sample.median_interval(0.99)}"
    == "0 to {170 * degree}, {180 * degree + 1} to {350 * degree - 1}"
}

fn expect_median_is_held(population: Population, median: Int, count: Size) {
  expect population.whole().medians().contains(median)
  expect_few_misses(population.samples(count), (sample, confidence) => {
    sample.median_interval(confidence).contains(median)
  })
}

test "a rare median between two peaks is seldom missed" {
  (population, median) = each(
    (sharp(360, [(0, 45), (170, 45), (265, 10)]), 265),
    (sharp(360, [(0, 49), (179, 49), (270, 2)]), 270),
    (sharp(24, [(7, 42), (18, 42), (0, 16)]), 0),
  )

  expect_median_is_held(population, median, each(5, 10, 20, 30, 100))
}

fn distance(length: Int, from: Int, to: Int) -> Int {
  min((to - from).floor_mod(length), (from - to).floor_mod(length))
}

// The least weight that makes 0 a median when it's added there. That's the hardest median to hold,
// since it's as rare and as nearly tied as it can be.
fn least_weight_for_median(length: Int, peaks: [(Int, Int)]) -> Int {
  var least = 1
  for rival in 1..length {
    saved = peaks.sum(((at, weight)) => {
      weight * (distance(length, at, 0) - distance(length, at, rival))
    })

    least = max(least, saved.ceil_div(distance(length, 0, rival)))
  }

  least
}

// One or two pairs of peaks. Those in a pair are often nearly equal and nearly opposite, which
// leaves the total distance nearly flat, so that a little weight can put the median anywhere.
fn draw_pairs(edit rng: Rng, length: Int) -> List<(Int, Int)> {
  var peaks = List<(Int, Int)>()
  for _ in 0..=rng.below(2) {
    (at, weight) = (rng.below(length), 500 + rng.below(500))
    tilt = (rng.below(length) - length / 2) / (1 << rng.below(7))
    peaks += [(at, weight), (at + length / 2 + tilt, weight + (rng.below(500) >> rng.below(10)))]
  }

  peaks
}

test "any median is seldom missed, however rare it is and however small the sample" (seed: Int) {
  set_time_limit(120s)
  var rng = random.new(seed)
  length = each(24, 361)
  peaks = draw_pairs(edit rng, length)
  population = sharp(length, peaks + [(0, least_weight_for_median(length, peaks))])
  expect_median_is_held(population, 0, 1 + rng.below(40))
}

// The two tests that can reject a median are independent here, so their misses add up. A search for
// the worst populations and sizes found these.
test "a median is seldom missed when opposite peaks make every position tie" {
  set_time_limit(120s)
  (behind, ahead) = each((-1, 1), (-3, 113), (-900, 900), (-1799, 1799))
  population = sharp(7200, [(behind, 1), (ahead, 1), (behind + 3600, 1), (ahead + 3600, 1)])
  expect_median_is_held(population, 0, each(6, 7, 8, 9, 12, 17, 44, 190))
}
