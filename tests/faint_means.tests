// How often the answers that are given mislead, when most draws are refused. The bounds on false
// alarms count every draw, and so hide this. README.md warns of it with these figures.
import circular { Cycle, Sample, compare_means, mean_difference }
import random { Rng }
import ./populations { diffuse, drawn_groups }

const draws = 20_000

// The draws in which every group has a clear mean.
fn answered_draws(sizes: [Size], concentration: F64) -> List<List<Sample>> {
  drawn_groups(diffuse(concentration).in_groups(sizes), 16, draws).filter_map(((groups, _)) => {
    if groups.all(group => group.mean_interval() is not none) { groups } else { none }
  })
}

fn percent(part: Int, whole: Int) -> F64 { 100.0 * F64(part) / F64(whole) }

fn alarm_percent(answered: [List<Sample>]) -> F64 {
  var alarms = 0
  for groups in answered {
    if compare_means(groups).p_value < 0.05 { alarms += 1 }
  }

  percent(alarms, answered.size)
}

test "diffuse groups of ten are seldom compared, and a quarter of those seem to differ" {
  set_time_limit(120s)
  answered = answered_draws([10, 10], 0.5)
  expect 1.5 <= percent(answered.size, draws) <= 2.5
  expect 20.0 <= alarm_percent(answered) <= 30.0

  var misses = 0
  for groups in answered {
    found = mean_difference(groups[0], groups[1])
    if found.shift.abs() > found.margin { misses += 1 }
  }

  expect 11.0 <= percent(misses, answered.size) <= 17.0
}

test "groups with no preferred direction usually seem to differ, if they're compared at all" {
  set_time_limit(120s)
  size: Size = each(10, 100)
  expect 0.15 <= percent(answered_draws([size, size], 0.0).size, draws) <= 0.35

  // Those pairs are too few to count alarms in, so groups that got through alone are paired up.
  alone = answered_draws([size], 0.0)
  pairs = List.filled_by(alone.size / 2, at => alone[2 * at] + alone[2 * at + 1])
  expect 60.0 <= alarm_percent(pairs) <= 72.0
}

test "groups that are usually compared keep the bound among the answers that are given" {
  set_time_limit(120s)
  (size, concentration) = each((10, 2.0), (30, 1.0))
  answered = answered_draws([size, size], concentration)
  expect percent(answered.size, draws) >= 82.0 and alarm_percent(answered) <= 8.0
}
