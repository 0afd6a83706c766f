// The sign test, which compares a point with its neighbors.
//
// The half ring on either side of a true median holds at most half of the population. So a point is
// rejected if a half ring next to it holds too much of the sample.
import ./ring { Point, Span, advance, steps_forward }
import ./tally { Tally }

// A half ring is heavy if it holds more weight than `most`.
pub type Halves { tally: read Tally, running: List<Int>, most: Int }

pub fn Halves.of(tally: Tally, most: Int) -> Halves {
  Halves { tally, running: tally.running_weights(), most }
}

pub fn Halves.rejects(self, point: Point) -> Bool {
  @is_heavy_after(point) or @is_heavy_before(point)
}

pub fn Halves.is_heavy_from(self, start: Point) -> Bool {
  end = advance(@tally.size, start, @tally.size / 2 - 1)
  @tally.weight_in(@running, Span { start, end }) > @most
}

pub fn Halves.is_heavy_up_to(self, end: Point) -> Bool {
  start = advance(@tally.size, end, @tally.size - (@tally.size / 2 - 1))
  @tally.weight_in(@running, Span { start, end }) > @most
}

fn Halves.is_heavy_after(self, point: Point) -> Bool {
  @is_heavy_from(advance(@tally.size, point, 1))
}

fn Halves.is_heavy_before(self, point: Point) -> Bool {
  @is_heavy_up_to(advance(@tally.size, point, @tally.size - 1))
}

// The points that have no heavy half ring on either side, in a span that has no marks. Going
// forward there, the half behind can only lose weight and the half ahead only gain it.
pub fn Halves.unrejected_in(self, gap: Span) -> Span? {
  if @is_heavy_before(gap.end) or @is_heavy_after(gap.start) { return none }
  size = @tally.size
  length = steps_forward(size, gap.start, gap.end)
  first = length.partition_point(steps => @is_heavy_before(advance(size, gap.start, steps)))
  last = length.partition_point(steps => not @is_heavy_after(advance(size, gap.start, steps + 1)))
  if first > last { return none }
  Span { start: advance(size, gap.start, first), end: advance(size, gap.start, last) }
}
