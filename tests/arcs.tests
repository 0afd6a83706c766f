import circular { Arc, Cycle, Sample, Share }
import ./helpers { Small, SmallPosition, ends, hours }

type Percent = Int where 1 <= it <= 100

test "the shortest arc may pass through 0" {
  [arc] = hours([23, 1, 0, 12]).shortest_arcs(Share(3, 4)) else panic("expected one arc")
  expect "{arc}" == "23 to 1" and arc.length() == 2.0
  expect arc.contains(each(23, 0, 1, 48, -1))
  expect not arc.contains(each(2, 22))
}

test "every tied arc is returned" {
  expect ends(hours([0, 8, 16]).shortest_arcs(Share(2, 3))) == [(0, 8), (8, 16), (16, 0)]
  expect ends(hours([0, 8, 16]).shortest_arcs(Share(1, 3))) == [(0, 0), (8, 8), (16, 16)]
}

test "a share is exact" {
  sample = Sample(Cycle(100_000), List.filled_by(100, n => n * n))
  expect ends(sample.shortest_arcs(Share.percent(7))) == [(0, 36)]
}

test "a share of nothing, or of more than everything, is refused" {
  expect Share.percent(each(-1, 0, 101)) fails :share_out_of_range
  expect Share(1, each(0, -2)) fails :share_out_of_range
}

test "on an odd cycle of axes, an arc may be half a unit long" {
  arcs = Sample(Cycle(7, :same), [0, 4]).shortest_arcs(Share(1, 1))
  expect ends(arcs) == [(0, 4)] and arcs[0].length() == 0.5
}

test "the largest cycle, weight and share don't overflow" {
  most = Int.max_value()
  sample = Sample.weighted(Cycle(most), [(-2, most - 2), (5, 1), (most / 2, 1)])
  expect ends(sample.shortest_arcs(Share(most - 1, most))) == [(most - 2, 5)]
  expect ends(sample.shortest_arcs(Share(most - 2, most))) == [(most - 2, most - 2)]
}

fn shortest_by_trying_all(small: Small, percent: Int) -> List<(Int, Int)> {
  observations = small.observations()
  directions = small.directions()
  total = observations.sum(((_, weight)) => weight)
  var best = List<(Int, Int)>(), best_length = Int.max_value()
  for start in directions {
    for end in directions {
      length = small.halves_forward(start, end)
      inside = observations.filter(((at, _)) => small.halves_forward(start, at) <= length)
      if inside.sum(((_, weight)) => weight) * 100 < total * percent { continue }
      if length < best_length { best.clear() }
      best_length = min(best_length, length)
      if length == best_length { best.push((start, end)) }
    }
  }

  best
}

test "the arcs are those found by trying every arc" (small: Small, percent: Percent) {
  arcs = small.sample().shortest_arcs(Share.percent(percent))
  expect ends(arcs) == shortest_by_trying_all(small, percent)
}

test "rotating the values rotates the arcs" (small: Small, percent: Percent, turn: SmallPosition) {
  before = small.sample().shortest_arcs(Share.percent(percent))
  after = small.sample(turned_by: turn).shortest_arcs(Share.percent(percent))
  expect after.size == before.size
  for arc in before {
    expect after.any(turned => {
      small.halves_forward(arc.start + turn, turned.start) == 0
        and small.halves_forward(arc.end + turn, turned.end) == 0
    })
  }
}
