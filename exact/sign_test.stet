// Turns a sign test into an interval around the medians.
//
// The half ring on either side of a true median holds at most half of the population. So a point is
// rejected if the half ring next to it holds too much of the sample. That only compares it with its
// neighbors, so the interval grows from each mark that's a median or a close rival.
import ./median { first_from }
import ./ring { Point, Span, advance, signed_steps, steps_forward }
import ./tally { Tally }

// Returns the runs of points that could be the median in order of their starts, or none if every
// point could. `most` is the weight that a half ring may hold.
pub fn possible_medians(tally: Tally, most: Int) -> List<Span>? {
  (size, count) = (tally.size, tally.marks.size)
  if size == 1 { return none }
  halves = Halves { tally, running: tally.running_weights(), most }
  points = tally.marks.map(mark => mark.point)
  is_seed = seeds_of(halves)

  // Item i says whether a run goes on from mark i to the next. Each seed grows up to the first
  // rejected point on either side, and the second lap carries that past the ring's end.
  var goes_on = List.filled(count, false), is_growing = false
  for step in 0..2 * count {
    at = step % count
    is_growing = (is_growing or is_seed[at]) and not halves.is_heavy_up_to(points[at])
    if is_growing { goes_on[at] = true }
  }

  is_growing = false
  for step in reverse 0..2 * count {
    at = step % count
    is_growing = (is_growing or is_seed[at]) and not halves.is_heavy_from(points[at])
    if is_growing { goes_on[(at - 1).floor_mod(count)] = true }
  }

  is_held = List.filled_by(count, at => {
    is_seed[at] or goes_on[at] or goes_on[(at - 1).floor_mod(count)]
  })

  var starts = List<Point>(), ends = List<Point>()
  for at, point in points {
    next = (at + 1) % count
    touches = is_held[at] and is_held[next] and steps_forward(size, point, points[next]) == 1
    if goes_on[at] or touches { continue }
    if is_held[at] { ends.push(point) }
    if is_held[next] { starts.push(points[next]) }
  }

  if ends.is_empty() { return none }
  starts.sorted().map(start => Span { start, end: first_from(ends, start) })
}

// Whether each mark could be the median, judged against its neighbors and the nearest median.
//
// An observation favors one of two points by at most the steps between them. So chance can part
// their total distances by about that many steps for each toss that a fair coin may lead by.
fn seeds_of(halves: Halves) -> List<Bool> {
  (size, marks) = (halves.tally.size, halves.tally.marks)
  distances = median.distances_of_marks(halves.tally)
  least = distances.min() else panic("a tally has a mark")
  var medians = List<Point>()
  for at, mark in marks {
    if distances[at] == least { medians.push(mark.point) }
  }

  lead = 2 * i128(halves.most) - halves.tally.total
  List.filled_by(marks.size, at => {
    point = marks[at].point
    steps = min(
      signed_steps(size, point, first_from(medians, point)).abs(),
      signed_steps(size, point, last_up_to(medians, point)).abs(),
    )

    distances[at] - least <= lead * steps
      and not halves.is_heavy_from(advance(size, point, 1))
      and not halves.is_heavy_up_to(advance(size, point, size - 1))
  })
}

// Says whether a half ring holds more than `most`.
type Halves { tally: read Tally, running: List<Int>, most: Int }

fn Halves.is_heavy_from(self, start: Point) -> Bool {
  end = advance(@tally.size, start, @tally.size / 2 - 1)
  @tally.weight_in(@running, Span { start, end }) > @most
}

fn Halves.is_heavy_up_to(self, end: Point) -> Bool {
  start = advance(@tally.size, end, @tally.size - (@tally.size / 2 - 1))
  @tally.weight_in(@running, Span { start, end }) > @most
}

// The first of some sorted points that's met by going backward from `end`.
fn last_up_to(points: [Point], end: Point) -> Point {
  points.get(points.partition_point(point => point <= end) - 1) else points[points.size - 1]
}
