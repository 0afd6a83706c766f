// A test of whether groups' mean vectors lie further apart than they would if the observations were
// dealt out among the groups at random.
//
// It pools the groups to judge what chance could do, so a tail that only some of them caught counts
// for all of them.
import math
import ../exact/tally { Tally }
import ./moments { Direction, sine, versine }
import ./shuffle { Leverage }

type Vector { x: F64, y: F64 }

fn Vector.minus(self, other: Vector) -> Vector { Vector { x: @x - other.x, y: @y - other.y } }
fn Vector.squared_length(self) -> F64 { @x * @x + @y * @y }

// A mark's unit vector, less the origin's. The x axis runs through the origin.
type Chord { vector: Vector, weight: Int }

type Group { chords: List<Chord>, size: Int }

// Testing whole vectors is a second chance of a false alarm, so its p-value is multiplied by this.
const second_chance_penalty = 5.0

// Sideways scores may be only rounding if they have less than this share of the vectors' variance,
// as when the pooled directions cancel out.
const least_sideways_share = 1e-12

// The origin should be the largest group's mean, so that a tight cluster keeps its digits.
pub fn p_value(tallies: [Tally], origin: Direction) -> F64 {
  groups = tallies.map(tally => Group.of(tally, origin))
  mean = Vector { x: average(groups, chord => chord.x), y: average(groups, chord => chord.y) }
  scatter = average(groups, chord => chord.minus(mean).squared_length())
  if scatter == 0.0 { return 1.0 }

  // What turns a mean is the part of each vector that lies across the pooled mean vector.
  is_coarse = are_mostly_on_two_points(tallies)
  sideways = compare(groups, is_coarse, least_sideways_share * scatter, chord => {
    offset = chord.minus(mean)
    Vector { x: 0.0, y: offset.y * (1.0 + mean.x) - offset.x * mean.y }
  })

  // Groups that face opposite ways don't differ in that part, so the whole vectors are tried too.
  whole = compare(groups, is_coarse, scatter, chord => chord.minus(mean))
  min(sideways, second_chance_penalty * whole)
}

// Whether two points have nine tenths of the pooled weight. A few strays don't smooth their steps.
fn are_mostly_on_two_points(tallies: [Tally]) -> Bool {
  var weights = Map<Int, i128>()
  for tally in tallies {
    for mark in tally.marks { weights.get_or_insert(mark.point, 0) += mark.weight }
  }

  rising = weights.values().sorted()
  10 * rising.last_items(2).sum() >= 9 * rising.sum()
}

fn Group.of(tally: Tally, origin: Direction) -> Group {
  chords = tally.marks.map(mark => {
    turns = origin.turns_to(mark.point)
    Chord { vector: Vector { x: -versine(turns), y: sine(turns) }, weight: mark.weight }
  })

  Group { chords, size: tally.total }
}

// The scores' pooled mean must be 0. They count as one coordinate, which overstates the tail if
// they vary in two.
fn compare(
  groups: [Group],
  is_coarse: Bool,
  least_variance: F64,
  score_of: fn(Vector) -> Vector,
) -> F64 {
  variance = max(average(groups, chord => score_of(chord).squared_length()), least_variance)
  var between = 0.0, leverages = List<Leverage>()
  for group in groups {
    lean = Vector {
      x: group.sum(chord => score_of(chord).x),
      y: group.sum(chord => score_of(chord).y),
    }

    between += lean.squared_length() / F64(group.size)
    for chord in group.chords {
      value = score_of(chord.vector).squared_length() / variance
      leverages.push(Leverage { value, weight: chord.weight })
    }
  }

  total = math.sum_of(groups, group => F64(group.size))
  statistic = between / variance * (total - 1.0) / total
  sizes = groups.map(group => group.size)
  smoothed = if is_coarse { shuffle.less_part_of_a_step(statistic, sizes) } else { statistic }
  shuffle.tail(smoothed, 1.0, leverages, sizes)
}

fn Group.sum(self, f: fn(Vector) -> F64) -> F64 {
  math.sum_of(@chords, chord => F64(chord.weight) * f(chord.vector))
}

fn average(groups: [Group], f: fn(Vector) -> F64) -> F64 {
  math.sum_of(groups, group => group.sum(f)) / math.sum_of(groups, group => F64(group.size))
}
