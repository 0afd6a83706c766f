// How much weight lies on each point of a ring.
import ./ring { Point, RingSize, Span }

pub type Weight = Int where it >= 1
pub data Mark { point: Point, weight: Weight }

// The marks are in order, with one for each point that has weight. So the same data always makes
// the same tally, however it was ordered or split up.
pub type Tally {
  pub readonly size: RingSize,
  pub readonly marks: List<Mark>,
  pub readonly total: Weight,
}

// Returns none if the total weight doesn't fit in an Int.
pub fn Tally.of(size: RingSize, take marks: List<Mark>) -> Tally? {
  require marks.size > 0

  total = try checked_total(marks)
  marks.sort_by_int(mark => mark.point)
  Tally { size, marks: merge_neighbors(marks), total }
}

// Item i is the weight of the first i marks, so there's one more item than there are marks.
pub fn Tally.running_weights(self) -> List<Int> {
  var running: List<Int> = [0]
  for index, mark in @marks { running.push(running[index] + mark.weight) }
  running
}

// The weight within a span, given this tally's running weights.
pub fn Tally.weight_in(self, running: [Int], span: Span) -> Int {
  before = running[@marks.partition_point(mark => mark.point < span.start)]
  through = running[@marks.partition_point(mark => mark.point <= span.end)]
  if span.start <= span.end { through - before } else { @total - before + through }
}

fn checked_total(marks: [Mark]) -> Int? {
  var total = 0
  for mark in marks { total = try total.checked_add(mark.weight) }
  total
}

fn merge_neighbors(marks: [Mark]) -> List<Mark> {
  var merged = List<Mark>()
  for mark in marks {
    if merged.last()?.point == mark.point {
      merged[merged.size - 1].weight += mark.weight
    } else {
      merged.push(mark)
    }
  }

  merged
}
