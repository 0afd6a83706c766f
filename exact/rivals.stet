// The points whose total distance is too close to the nearest median's to call.
//
// An observation favors one of two points by at most the steps between them. So chance can part
// their total distances by about that many steps for each toss that a fair coin may lead by.
import ./median { Distances }
import ./ring { Point, Span, advance, first_from, last_up_to, signed_steps, steps_forward }
import ./tally { Tally }

pub type Rivals {
  tally: read Tally,
  distances: Distances,
  distances_of_marks: List<i128>,
  least: i128,
  medians: List<Point>,  // Only those that have marks.
  most_lead: F64,
}

pub fn Rivals.of(tally: Tally, most_lead: F64) -> Rivals {
  distances = Distances.of(tally)
  distances_of_marks = tally.marks.map(mark => distances.from(mark.point))
  least = distances_of_marks.min() else panic("a tally has a mark")
  var medians = List<Point>()
  for at, mark in tally.marks {
    if distances_of_marks[at] == least { medians.push(mark.point) }
  }

  Rivals { tally, distances, distances_of_marks, least, medians, most_lead }
}

// How far a point's total distance is above the most that a rival could have there.
fn Rivals.excess(self, point: Point, distance: i128) -> F64 {
  steps = min(
    signed_steps(@tally.size, point, first_from(@medians, point)).abs(),
    signed_steps(@tally.size, point, last_up_to(@medians, point)).abs(),
  )

  F64(distance - @least) - @most_lead * F64(steps)
}

pub fn Rivals.has_mark(self, at: Int) -> Bool {
  @excess(@tally.marks[at].point, @distances_of_marks[at]) <= 0.0
}

// Returns false only if there's no rival in the gap of this many points after a mark. It saves
// searching most gaps, since no total distance in one is below both of its marks'.
pub fn Rivals.may_follow(self, at: Int, points: Int) -> Bool {
  lowest = min(@distances_of_marks[at], @distances_of_marks[(at + 1) % @tally.marks.size])
  @excess(@tally.marks[at].point, lowest) <= @most_lead * F64(points)
}

// The span must have no marks. The total distance never curves upward there, so the excess is least
// at one end, or else halfway between the medians on either side.
pub fn Rivals.has_one_in(self, span: Span) -> Bool {
  size = @tally.size
  length = steps_forward(size, span.start, span.end)
  ahead = steps_forward(size, span.start, first_from(@medians, span.start))
  behind = steps_forward(size, last_up_to(@medians, span.start), span.start)
  [0, length, (ahead - behind).floor_div(2), (ahead - behind).ceil_div(2)].any(steps => {
    if not (0 <= steps <= length) { return false }
    point = advance(size, span.start, steps)
    @excess(point, @distances.from(point)) <= 0.0
  })
}
