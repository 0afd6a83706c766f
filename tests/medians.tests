import circular { Cycle, Sample }
import ./helpers { Small, hours }

expect "{hours([22, 23, 3]).medians()}" == "23"

test "all the positions between two middle values tie" {
  expect "{hours([23, 1]).medians()}" == "23 to 1"
}

test "medians that are far apart are all returned" {
  expect "{hours([0, 8, 16]).medians()}" == "0, 8, 16"
  expect "{hours([23, 1, 7, 9, 15, 17]).medians()}" == "7 to 9, 15 to 17, 23 to 1"
}

test "every position may tie" {
  expect hours([3, 15]).medians() is :everywhere
  expect Sample(Cycle(3), [0, 1, 2]).medians() is :everywhere
  expect Sample(Cycle(1), [5]).medians() is :everywhere
}

test "one unit of weight breaks a tie on the largest cycle" {
  most = Int.max_value()
  sample = Sample.weighted(Cycle(most), [(-1, most / 2 + 1), (most / 2, most / 2)])
  expect "{sample.medians()}" == "{most - 1}"
}

fn total_distance(small: Small, from: Int) -> Int {
  small.observations().sum(((to, weight)) => {
    weight * min(small.halves_forward(from, to), small.halves_forward(to, from))
  })
}

test "the medians are those found by trying every position" (small: Small) {
  medians = small.sample().medians()
  least = small.directions().map(position => total_distance(small, position)).min()
  for position in -small.length..small.length {
    expect medians.contains(position) == (total_distance(small, position) == least)
    if medians is :arcs(arcs) { expect arcs.count(arc => arc.contains(position)) <= 1 }
  }
}
