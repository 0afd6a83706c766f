// A cycle, and how its positions map to the ring that the statistics are computed on.
//
// The ring has one point for each direction that can be told apart. If opposites are the same, an
// even cycle folds in half. An odd one keeps all its positions, but the second half falls between
// those of the first, so that a ring for 7 holds 0, 4, 1, 5, 2, 6, 3, each half a unit apart.
part of circular

// Opposite directions are the same for a road or a fault line, and different for a wind.
pub type Opposites = different | same

pub type Cycle { pub readonly length: Int, pub readonly opposites: Opposites } where length >= 1

pub fn Cycle.new(length: Int, opposites: Opposites = :different) -> Cycle fails Problem {
  claim never panics
  claim succeeds == (length >= 1)
  claim if succeeds { result.length == length and result.opposites == opposites }

  if length < 1 { fail :length_not_positive }
  Cycle { length, opposites }
}

// The distance forward from one position to another, as the claims define it. It's in half units on
// an odd cycle whose opposites are the same.
pub spec fn Cycle.steps(self, from: Int, to: Int) -> Int {
  if @opposites == :different { return (to - from).floor_mod(@length) }
  if @length % 2 == 0 {
    (to - from).floor_mod(@length / 2)
  } else {
    (2 * (to - from)).floor_mod(@length)
  }
}

// Whether no lower position, from 0 up, has the same direction.
pub spec fn Cycle.is_lowest(self, position: Int) -> Bool {
  0 <= position < if @opposites == :same and @length % 2 == 0 { @length / 2 } else { @length }
}

fn Cycle.is_interleaved(self) -> Bool { @opposites == :same and @length % 2 == 1 }

fn Cycle.ring_size(self) -> RingSize {
  if @opposites == :same and @length % 2 == 0 { @length / 2 } else { @length }
}

fn Cycle.point_of(self, position: Int) -> Point {
  claim result == @point_at(position) and result < @ring_size()

  size = @ring_size()
  wrapped = position.floor_mod(size)
  if @is_interleaved() { ring.advance(size, wrapped, wrapped) } else { wrapped }
}

// The lowest position, from 0 up, that maps to a point.
fn Cycle.position_of(self, point: Point) -> Int {
  claim if point < @ring_size() { @point_at(result) == point and @is_lowest(result) }

  if not @is_interleaved() { return point }
  if point % 2 == 0 { point / 2 } else { point / 2 + @length / 2 + 1 }
}

// Converts a distance on the ring to the caller's units.
fn Cycle.units(self, steps: F64) -> F64 {
  if @is_interleaved() { steps / 2.0 } else { steps }
}

// The distance after which directions repeat, in the caller's units.
fn Cycle.period(self) -> F64 { @units(F64(@ring_size())) }
