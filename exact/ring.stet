// Arithmetic on a ring of evenly spaced points, which are numbered from 0 up to its size.

pub type RingSize = Int where it >= 1
pub type Point = Int where it >= 0

// The points from start forward to end, including both.
pub data Span { start: Point, end: Point }

// The number of steps from one point to another, going forward.
pub fn steps_forward(size: RingSize, from: Point, to: Point) -> Int {
  claim result == gap(size, from, to)

  if from <= to { to - from } else { size - (from - to) }
}

// The point that's at most one lap ahead of `from`. It never adds past the ring's size, which may
// be the largest Int.
pub fn advance(size: RingSize, from: Point, steps: Int) -> Point {
  require from < size and 0 <= steps <= size

  if steps < size - from { from + steps } else { steps - (size - from) }
}

// The steps from one point to another the short way round, which are negative if that's backward.
pub fn signed_steps(size: RingSize, from: Point, to: Point) -> Int {
  forward = steps_forward(size, from, to)
  if forward > size / 2 { forward - size } else { forward }
}

// The first of some sorted points that's met by going forward from `start`.
pub fn first_from(points: [Point], start: Point) -> Point {
  claim if points.is_sorted() { is_first_from(points, start, result) }

  points.get(points.partition_point(point => point < start)) else points[0]
}

// The first of some sorted points that's met by going backward from `end`.
pub fn last_up_to(points: [Point], end: Point) -> Point {
  points.get(points.partition_point(point => point <= end) - 1) else points[points.size - 1]
}

// `steps_forward`, for claims.
pub spec fn gap(size: Int, from: Int, to: Int) -> Int {
  if from <= to { to - from } else { to - from + size }
}

pub spec fn Span.covers(self, size: Int, point: Int) -> Bool {
  gap(size, @start, point) <= gap(size, @start, @end)
}

pub spec fn Span.length(self, size: Int) -> Int { gap(size, @start, @end) }

pub spec fn Span.is_on(self, size: Int) -> Bool { @start < size and @end < size }

pub spec fn have_rising_starts(spans: [Span]) -> Bool {
  every j in 0..spans.size {
    every i in 0..j { spans[i].start < spans[j].start }
  }
}

pub spec fn is_first_from(points: [Point], start: Int, found: Int) -> Bool {
  (any point in points { point == found }) and every point in points {
    if found >= start { point < start or point >= found } else { found <= point < start }
  }
}
