// A test of whether groups take turns round the ring, as they do if each has several peaks.
//
// It spaces the pooled marks evenly round a circle, winds that circle up once, twice and so on, and
// asks each time whether any group leans one way. A group with two opposite peaks leans only once
// the circle is wound twice.
import math
import ../exact/tally { Tally }
import ./grouped { Group, group_of }
import ./plane { Vector }
import ./shuffle
import ./tails

// Each winding is a pass over the data. This many show every difference on twice as many marks.
const most_windings = 32

// Each winding is another chance of a false alarm, so the p-value is multiplied by this for each.
const penalty_per_winding = 5.0

// How many of the pooled marks a mark is ahead of the heaviest.
type Place = Int

// The pooled tally holds all the groups' weight.
pub fn p_value(tallies: [Tally], pooled: Tally) -> F64 {
  count = pooled.marks.size
  heaviest = pooled.marks.find_max_by(mark => mark.weight) else panic("a tally has a mark")
  groups = tallies.map(tally => group_of(tally, point => {
    (pooled.marks.partition_point(other => other.point < point) - heaviest).floor_mod(count)
  }))

  // They're measured from the heaviest mark, so that light marks keep their digits next to it.
  displacements = List.filled_by(count, place => {
    plane.displacement(F64(if 2 * place > count { place - count } else { place }) / F64(count))
  })

  windings = min(count / 2, most_windings)
  penalty = penalty_per_winding * F64(windings)
  var least = 1.0
  for times in 1..=windings {
    found = compare(groups, least / penalty, place => displacements[place * times % count])
    if found is some(p_value) { least = min(least, penalty * p_value) }
  }

  least
}

// Returns none where it's quick to see that the p-value isn't below `to_beat`. This runs once for
// each winding, so it finds the statistic in one pass, from the groups' means alone.
fn compare(groups: [Group<Place>], to_beat: F64, score_of: fn(Place) -> Vector) -> F64? {
  sizes = groups.map(group => group.size)
  total = F64(sizes.sum())
  means = groups.map(group => mean_score(group, score_of))
  pooled = Vector {
    x: math.sum_of_pairs(sizes, means, (size, mean) => F64(size) * mean.x) / total,
    y: math.sum_of_pairs(sizes, means, (size, mean) => F64(size) * mean.y) / total,
  }

  // A displacement's squared length is -2x.
  variance = -2.0 * pooled.x - pooled.x.powi(2) - pooled.y.powi(2)
  between =
    math.sum_of_pairs(sizes, means, (size, mean) => F64(size) * mean.minus(pooled).squared_length())
  statistic = shuffle.statistic_from(between, variance, total)
  if tails.chi_square(statistic, F64(groups.size - 1)) >= to_beat { return none }

  shuffle.tail_of(statistic, groups, variance, place => {
    score_of(place).minus(pooled).squared_length()
  })
}

fn mean_score(group: Group<Place>, score_of: fn(Place) -> Vector) -> Vector {
  var x = 0.0, y = 0.0
  for member in group.members {
    score = score_of(member.value)
    x += F64(member.weight) * score.x
    y += F64(member.weight) * score.y
  }

  Vector { x: x / F64(group.size), y: y / F64(group.size) }
}
