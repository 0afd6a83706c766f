// How much weight lies on each point of a ring.
import ./ring { Point, RingSize, Span, gap }

part lemmas/tally

pub type Weight = Int where it >= 1
pub data Mark { point: Point, weight: Weight }

// The marks are in order, with one for each point that has weight. So the same data always makes
// the same tally, however it was ordered or split up.
pub type Tally {
  pub readonly size: RingSize,
  pub readonly marks: List<Mark>,
  pub readonly total: Weight,
}
  claim @total == weight_of(@marks) and @marks.size > 0
  claim every mark in @marks { mark.point < @size }
  claim is_rising(@marks)

// Returns none if the total weight doesn't fit in an Int.
pub fn Tally.of(size: RingSize, take marks: List<Mark>) -> Tally? {
  require marks.size > 0
  proved require every mark in marks { mark.point < size }
  claim (result is none) == (weight_of(old marks) > Int.max_value())
  claim if result is some(tally) { tally.size == size and tally.total == weight_of(old marks) }
  claim if result is some(tally) {
    every span: Span {
      weight_within(size, tally.marks, span) == weight_within(size, old marks, span)
    }
  }

  claim if result is some(tally) {
    every point: Int {
      distance_from(size, tally.marks, point) == distance_from(size, old marks, point)
    }
  }

  total = try checked_total(marks)
  marks.sort_by_int(mark => mark.point)
  Tally { size, marks: merge_neighbors(marks), total }
}

// Item i is the weight of the first i marks, so there's one more item than there are marks.
pub fn Tally.running_weights(self) -> List<Int> {
  claim is_running(@marks, result)

  var running: List<Int> = [0]
  for index, mark in @marks { running.push(running[index] + mark.weight) }

  running
}

// The weight within a span, given this tally's running weights.
pub fn Tally.weight_in(self, running: [Int], span: Span) -> Int {
  before = running[@marks.partition_point(mark => mark.point < span.start)]
  through = running[@marks.partition_point(mark => mark.point <= span.end)]
  if span.start <= span.end { through - before } else { @total - before + through }
}

pub fn Tally.weight_at(self, point: Point) -> Int {
  claim result == weight_on(@marks, point)

  index = @marks.partition_point(mark => mark.point < point)
  if index < @marks.size and @marks[index].point == point { @marks[index].weight } else { 0 }
}

// At each of the other tally's marks, this one's share of its weight less the other's share. They
// are multiplied by both totals, so that they're whole.
pub fn Tally.excesses_over(self, other: Tally) -> List<i128> {
  other.marks.map(mark => {
    i128(@weight_at(mark.point)) * other.total - i128(mark.weight) * @total
  })
}

fn checked_total(marks: [Mark]) -> Int? {
  claim if result is some(sum) {
    sum == weight_of(marks)
  } else {
    weight_of(marks) > Int.max_value()
  }

  var total = 0
  for mark in marks { total = try total.checked_add(mark.weight) }
  total
}

fn merge_neighbors(marks: [Mark]) -> List<Mark> {
  proved require every j in 0..marks.size {
    every i in 0..j { marks[i].point <= marks[j].point }
  }

  claim is_rising(result) and weight_of(result) == weight_of(marks)
  claim every mark in result { marks.size > 0 and mark.point <= marks[marks.size - 1].point }
  claim every size: Int {
    every span: Span {
      weight_within(size, result, span) == weight_within(size, marks, span)
    }
  }

  claim every size: Int {
    every point: Int {
      distance_from(size, result, point) == distance_from(size, marks, point)
    }
  }

  var merged = List<Mark>()
  for at, mark in marks {
    invariant is_rising(merged) and weight_of(merged) == weight_of(marks[..at])
    invariant every done in merged { at > 0 and done.point <= marks[at - 1].point }
    invariant every size: Int {
      every span: Span {
        weight_within(size, merged, span) == weight_within(size, marks[..at], span)
      }
    }

    invariant every size: Int {
      every point: Int {
        distance_from(size, merged, point) == distance_from(size, marks[..at], point)
      }
    }

    if merged.last()?.point == mark.point {
      merged[merged.size - 1].weight += mark.weight
    } else {
      merged.push(mark)
    }
  }

  merged
}

// The weight at each point of the ring.
pub spec fn Tally.weights(self) -> [Int] {
  claim result.size == @size

  range_list(0, @size).map(point => weight_on(@marks, point))
}

// At each point of the ring, this tally's share less the other's, multiplied by both totals.
pub spec fn Tally.surplus_over(self, other: Tally) -> [Int] {
  claim result.size == @size

  range_list(0, @size).map(point => {
    weight_on(@marks, point) * other.total - weight_on(other.marks, point) * @total
  })
}

pub spec fn weight_on(marks: [Mark], point: Int) -> Int {
  marks.sum(mark => if mark.point == point { mark.weight } else { 0 })
}

pub spec fn weight_of(marks: [Mark]) -> Int { marks.sum(mark => mark.weight) }

pub spec fn weight_within(size: Int, marks: [Mark], span: Span) -> Int {
  marks.sum(mark => if span.covers(size, mark.point) { mark.weight } else { 0 })
}

// The total distance from a point to all the weight, the short way round.
pub spec fn distance_from(size: Int, marks: [Mark], point: Int) -> Int {
  marks.sum(mark => mark.weight * min(gap(size, point, mark.point), gap(size, mark.point, point)))
}

pub spec fn is_rising(marks: [Mark]) -> Bool {
  every j in 0..marks.size {
    every i in 0..j { marks[i].point < marks[j].point }
  }
}

pub spec fn is_running(marks: [Mark], running: [Int]) -> Bool {
  running.size == marks.size + 1
    and every i in 0..=marks.size { running[i] == weight_of(marks[..i]) }
}
