// Turns a sign test into an interval around the medians.
//
// The half ring on either side of a true median holds at most half of the population. So a point is
// rejected if the half ring next to it holds too much of the sample. That only compares it with its
// neighbors, so it's also rejected if its total distance is too far above the nearest median's. The
// interval holds every point that passes both tests, whether or not it has a mark.
import ./median { Distances, first_from }
import ./ring { Point, RingSize, Span, advance, signed_steps, steps_forward }
import ./tally { Tally }

// Returns the runs of points that could be the median in order of their starts, or none if every
// point could. `most` is the weight that a half ring may hold, and `most_lead` is how far a point's
// total distance may exceed the nearest median's, for each step between them.
pub fn possible_medians(tally: Tally, most: Int, most_lead: F64) -> List<Span>? {
  (size, count) = (tally.size, tally.marks.size)
  if size == 1 { return none }
  halves = Halves { tally, running: tally.running_weights(), most }
  rivals = Rivals.of(tally, most_lead)
  points = tally.marks.map(mark => mark.point)
  is_seed = List.filled_by(count, at => {
    rivals.has_mark(at)
      and not halves.is_heavy_after(points[at])
      and not halves.is_heavy_before(points[at])
  })

  // Item i says whether a run goes on from mark i to the next. Each seed grows up to the first
  // rejected point on either side, and the second lap carries that past the ring's end.
  var goes_on = List.filled(count, false), is_growing = false
  for step in 0..2 * count {
    at = step % count
    is_growing = (is_growing or is_seed[at]) and not halves.is_heavy_up_to(points[at])
    if is_growing { goes_on[at] = true }
  }

  is_growing = false
  for step in reverse 0..2 * count {
    at = step % count
    is_growing = (is_growing or is_seed[at]) and not halves.is_heavy_from(points[at])
    if is_growing { goes_on[(at - 1).floor_mod(count)] = true }
  }

  var held = List<Span>()
  for at, point in points {
    last = advance(size, points[(at + 1) % count], size - 1)  // Just before the next mark.
    if goes_on[at] {
      held.push(Span { start: point, end: last })
      continue
    }

    if is_seed[at] or goes_on[(at - 1).floor_mod(count)] {
      held.push(Span { start: point, end: point })
    }

    // A median can be at a rare position that the sample missed, with no held mark beside it.
    if last == point or not rivals.may_follow(at, steps_forward(size, point, last)) { continue }
    gap = Span { start: advance(size, point, 1), end: last }
    if halves.unrejected_in(gap) is some(span) and rivals.has_one_in(span) { held.push(span) }
  }

  join_touching(size, held)
}

// Takes spans that are in order round the ring and don't overlap. Returns none if they fill it.
fn join_touching(size: RingSize, spans: [Span]) -> List<Span>? {
  var starts = List<Point>(), ends = List<Point>()
  for at, span in spans {
    next = spans[(at + 1) % spans.size]
    if steps_forward(size, span.end, next.start) == 1 { continue }
    ends.push(span.end)
    starts.push(next.start)
  }

  if ends.is_empty() { return none }
  ends.sort()
  starts.sorted().map(start => Span { start, end: first_from(ends, start) })
}

// The points whose total distance is too close to the nearest median's to call.
//
// An observation favors one of two points by at most the steps between them. So chance can part
// their total distances by about that many steps for each toss that a fair coin may lead by.
type Rivals {
  tally: read Tally,
  distances: Distances,
  distances_of_marks: List<i128>,
  least: i128,
  medians: List<Point>,  // Only those that have marks.
  most_lead: F64,
}

fn Rivals.of(tally: Tally, most_lead: F64) -> Rivals {
  distances = Distances.of(tally)
  distances_of_marks = tally.marks.map(mark => distances.from(mark.point))
  least = distances_of_marks.min() else panic("a tally has a mark")
  var medians = List<Point>()
  for at, mark in tally.marks {
    if distances_of_marks[at] == least { medians.push(mark.point) }
  }

  Rivals { tally, distances, distances_of_marks, least, medians, most_lead }
}

// How far a point's total distance is above the most that a rival could have there.
fn Rivals.excess(self, point: Point, distance: i128) -> F64 {
  steps = min(
    signed_steps(@tally.size, point, first_from(@medians, point)).abs(),
    signed_steps(@tally.size, point, last_up_to(@medians, point)).abs(),
  )

  F64(distance - @least) - @most_lead * F64(steps)
}

fn Rivals.has_mark(self, at: Int) -> Bool {
  @excess(@tally.marks[at].point, @distances_of_marks[at]) <= 0.0
}

// Returns false only if there's no rival in the gap of this many points after a mark. It saves
// searching most gaps, since no total distance in one is below both of its marks'.
fn Rivals.may_follow(self, at: Int, points: Int) -> Bool {
  lowest = min(@distances_of_marks[at], @distances_of_marks[(at + 1) % @tally.marks.size])
  @excess(@tally.marks[at].point, lowest) <= @most_lead * F64(points)
}

// The span must have no marks. The total distance never curves upward there, so the excess is least
// at one end, or else halfway between the medians on either side.
fn Rivals.has_one_in(self, span: Span) -> Bool {
  size = @tally.size
  length = steps_forward(size, span.start, span.end)
  ahead = steps_forward(size, span.start, first_from(@medians, span.start))
  behind = steps_forward(size, last_up_to(@medians, span.start), span.start)
  [0, length, (ahead - behind).floor_div(2), (ahead - behind).ceil_div(2)].any(steps => {
    if not (0 <= steps <= length) { return false }
    point = advance(size, span.start, steps)
    @excess(point, @distances.from(point)) <= 0.0
  })
}

// Says whether a half ring holds more than `most`.
type Halves { tally: read Tally, running: List<Int>, most: Int }

fn Halves.is_heavy_from(self, start: Point) -> Bool {
  end = advance(@tally.size, start, @tally.size / 2 - 1)
  @tally.weight_in(@running, Span { start, end }) > @most
}

fn Halves.is_heavy_up_to(self, end: Point) -> Bool {
  start = advance(@tally.size, end, @tally.size - (@tally.size / 2 - 1))
  @tally.weight_in(@running, Span { start, end }) > @most
}

fn Halves.is_heavy_after(self, point: Point) -> Bool {
  @is_heavy_from(advance(@tally.size, point, 1))
}

fn Halves.is_heavy_before(self, point: Point) -> Bool {
  @is_heavy_up_to(advance(@tally.size, point, @tally.size - 1))
}

// The points that have no heavy half ring on either side, in a span that has no marks. Going
// forward there, the half behind can only lose weight and the half ahead only gain it.
fn Halves.unrejected_in(self, gap: Span) -> Span? {
  if @is_heavy_before(gap.end) or @is_heavy_after(gap.start) { return none }
  size = @tally.size
  length = steps_forward(size, gap.start, gap.end)
  first = length.partition_point(steps => @is_heavy_before(advance(size, gap.start, steps)))
  last = length.partition_point(steps => not @is_heavy_after(advance(size, gap.start, steps + 1)))
  if first > last { return none }
  Span { start: advance(size, gap.start, first), end: advance(size, gap.start, last) }
}

// The first of some sorted points that's met by going backward from `end`.
fn last_up_to(points: [Point], end: Point) -> Point {
  points.get(points.partition_point(point => point <= end) - 1) else points[points.size - 1]
}
