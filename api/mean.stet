// The mean direction, and the spread around it.
part of circular

// The mean direction, from 0 up to the cycle's length, or half of it if opposites are the same.
// It's none exactly when the directions cancel out.
pub fn Sample.mean(self) -> F64? {
  claim (result is none) == @cancels_out() by { cancelling_is_balance(self) }

  Moments.of(@tally).mean.map(mean => @cycle.place_of(mean))
}

// The position nearest to the mean. Unlike rounding `mean`, it takes 23.7 hours to 0 and not 24,
// and for a tight cluster it can tell neighbors apart on a cycle that's too long for a float. For
// widely spread values, it may be off by up to a billionth of the cycle.
pub fn Sample.rounded_mean(self) -> Int? {
  claim (result is none) == @cancels_out() by { cancelling_is_balance(self) }
  claim if result is some(position) { @cycle.is_lowest(position) }

  Moments.of(@tally).mean.map(mean => @cycle.position_of(mean.point))
}

pub data Spread {
  resultant_length: F64,  // From 0 if the directions cancel out to 1 if they all agree.
  variance: F64,          // One minus the resultant length.

  // In the cycle's units. It's near the ordinary one for a tight cluster, and infinite if the
  // directions cancel out.
  standard_deviation: F64,
}

pub fn Sample.spread(self) -> Spread { @cycle.spread_of(Moments.of(@tally).log_length) }

fn Cycle.spread_of(self, log_length: F64) -> Spread {
  Spread {
    resultant_length: log_length.exp(),
    variance: log_length.expm1().abs(),
    standard_deviation: (2.0 * log_length.abs()).sqrt() / tau * @period(),
  }
}

fn Cycle.place_of(self, direction: Direction) -> F64 {
  @units(F64(direction.point) + direction.offset).floor_mod(@period())
}

// Whether the sample can be made by adding and subtracting regular polygons. By a classical
// theorem, that's exactly when its unit vectors add up to 0.
pub spec fn Sample.cancels_out(self) -> Bool {
  any sum: PolygonSum { @is_made_of(sum.polygons) }
}

spec fn Sample.is_made_of(self, parts: [Polygon]) -> Bool {
  size = @cycle.ring_size()
  (every polygon in parts { polygon.is_on(size) }) and every position: Int {
    polygons.total_at(parts, size, @cycle.steps(0, position)) == @weight_between(position, position)
  }
}
