// Turns a sign test into an interval around the medians.
//
// The half ring on either side of a true median holds at most half of the population. So a point is
// rejected if the half ring next to it holds too much of the sample.
import ./median { first_from }
import ./ring { Point, Span, advance, steps_forward }
import ./tally { Tally }

// Extends each span up to the first rejected point on either side, where `most` is the weight that
// a half ring may hold. Returns none if a span then covers the ring.
pub fn widen(tally: Tally, spans: [Span], most: Int) -> List<Span>? {
  size = tally.size
  if size == 1 { return none }
  reach = size / 2 - 1
  running = tally.running_weights()
  points = tally.marks.map(mark => mark.point)
  starts = points.filter(start => {
    tally.weight_in(running, Span { start, end: advance(size, start, reach) }) > most
  })

  ends = points.filter(end => {
    tally.weight_in(running, Span { start: advance(size, end, size - reach), end }) > most
  })

  if starts.is_empty() { return none }
  var widened = Set<Span>()
  for span in spans {
    (start, end) = (last_up_to(starts, span.start), first_from(ends, span.end))
    length = i128(steps_forward(size, start, span.start))
      + steps_forward(size, span.start, span.end)
      + steps_forward(size, span.end, end)
    if length >= size - 1 { return none }
    widened.add(Span { start, end })
  }

  widened.keys()
}

// The first of some sorted points that's met by going backward from `end`.
fn last_up_to(points: [Point], end: Point) -> Point {
  points.get(points.partition_point(point => point <= end) - 1) else points[points.size - 1]
}
