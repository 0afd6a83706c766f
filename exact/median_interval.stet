// The points that could be the median of what a tally was drawn from.
//
// There are two tests. The sign test compares a point with its neighbors, and the test for rivals
// compares its total distance with the nearest median's. The interval holds every point that passes
// both, whether or not it has a mark. It also holds some beside them that don't:
// - A mark that passes both is a seed, and grows each way until the half ring on the side that it
//   came from is heavy. Nothing else stops it, so a point on the way may fail the test for rivals,
//   or the sign test on its other side. For one peak, this gives the usual order statistics.
// - In a gap between marks that no seed grew into, the points that pass the sign test are held
//   together if any of them is a rival.
import ./ring { Point, RingSize, Span, advance, first_from, steps_forward }
import ./rivals { Rivals }
import ./sign_test { Halves }
import ./tally { Tally }

// Returns the runs of points that could be the median in order of their starts, or none if every
// point could. `most` is the weight that a half ring may hold, and `most_lead` is how far a point's
// total distance may exceed the nearest median's, for each step between them.
pub fn possible_medians(tally: Tally, most: Int, most_lead: F64) -> List<Span>? {
  (size, count) = (tally.size, tally.marks.size)
  if size == 1 { return none }
  (halves, rivals) = (Halves.of(tally, most), Rivals.of(tally, most_lead))
  points = tally.marks.map(mark => mark.point)
  is_seed = List.filled_by(count, at => rivals.has_mark(at) and not halves.rejects(points[at]))
  is_grown = grown_gaps(points, is_seed, halves)

  var held = List<Span>()
  for at, point in points {
    last = advance(size, points[(at + 1) % count], size - 1)  // Just before the next mark.
    if is_grown[at] {
      held.push(Span { start: point, end: last })
      continue
    }

    if is_seed[at] or is_grown[(at - 1).floor_mod(count)] {
      held.push(Span { start: point, end: point })
    }

    if search_gap(tally, halves, rivals, at, last) is some(span) { held.push(span) }
  }

  join_touching(size, held)
}

// Item i says whether a seed grows across the gap from mark i to the next, in either direction.
fn grown_gaps(points: [Point], is_seed: [Bool], halves: Halves) -> List<Bool> {
  forward = grow(is_seed, :forward, at => halves.is_heavy_up_to(points[at]))
  backward = grow(is_seed, :backward, at => halves.is_heavy_from(points[at]))
  List.filled_by(points.size, at => forward[at] or backward[(at + 1) % points.size])
}

type Way = forward | backward

// Item i says whether growth goes on from mark i in this direction. The second lap carries it past
// the ring's end.
fn grow(is_seed: [Bool], way: Way, stops_at: fn(Int) -> Bool) -> List<Bool> {
  count = is_seed.size
  var goes_on = List.filled(count, false), is_growing = false
  for step in 0..2 * count {
    at = if way == :forward { step % count } else { count - 1 - step % count }
    is_growing = (is_growing or is_seed[at]) and not stops_at(at)
    if is_growing { goes_on[at] = true }
  }

  goes_on
}

// What's held in the gap after a mark, up to its last point. A median can be at a rare position
// that the sample missed, with no held mark beside it.
fn search_gap(tally: Tally, halves: Halves, rivals: Rivals, at: Int, last: Point) -> Span? {
  point = tally.marks[at].point
  width = steps_forward(tally.size, point, last)
  if width == 0 or not rivals.may_follow(at, width) { return none }
  span = try halves.unrejected_in(Span { start: advance(tally.size, point, 1), end: last })
  if rivals.has_one_in(span) { span } else { none }
}

// Takes spans that are in order round the ring and don't overlap. Returns none if they fill it.
fn join_touching(size: RingSize, spans: [Span]) -> List<Span>? {
  var starts = List<Point>(), ends = List<Point>()
  for at, span in spans {
    next = spans[(at + 1) % spans.size]
    if steps_forward(size, span.end, next.start) == 1 { continue }
    ends.push(span.end)
    starts.push(next.start)
  }

  if ends.is_empty() { return none }
  ends.sort()
  starts.sorted().map(start => Span { start, end: first_from(ends, start) })
}
