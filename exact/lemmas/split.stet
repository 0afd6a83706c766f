// Splits a ring into a prime number of smaller rings, as `balance` does. A point is on the ring
// `point % prime`, and has a place there.
import ../polygons { Polygon, PolygonSum, add_up_to, balanced_by, is_balanced, total_at }
import ../primes {
  divides, divides_both_or_neither, divides_multiple, is_multiple, is_prime, quotient,
  same_remainder,
}

pub spec data Split { prime: Int, smaller: Int } where prime >= 2 and smaller >= 1

pub spec fn Split.is_of(self, size: Int) -> Bool { is_prime(@prime) and size == @prime * @smaller }

pub spec fn Split.is_repeated(self) -> Bool { divides(@prime, @smaller) }

pub spec fn Split.place_of(self, point: Int) -> Int {
  claim if 0 <= point < @prime * @smaller { 0 <= result < @smaller }

  if @is_repeated() { point / @prime } else { point % @smaller }
}

// Where the prime isn't repeated, this is the Chinese remainder theorem.
pub spec fn Split.point_at(self, ring: Int, place: Int) -> Int {
  opaque

  require is_prime(@prime) and 0 <= ring < @prime and 0 <= place < @smaller
  claim 0 <= result < @prime * @smaller and result % @prime == ring and @place_of(result) == place

  if @is_repeated() {
    primes.division_is(@prime, place, ring)
    return place * @prime + ring
  }

  undo = primes.inverse(@prime, @smaller)
  wanted = (ring - place) * undo
  laps = wanted.floor_mod(@prime)
  point = laps * @smaller + place
  primes.division_is(@smaller, laps, place)
  times =
    (ring - place) * quotient(undo * @smaller - 1, @prime) - wanted.floor_div(@prime) * @smaller
  is_multiple(@prime, point - ring, times)
  primes.division_is(@prime, times, ring)
  point
}

// Two points are a multiple of `prime * spacing` apart exactly when they're on one ring, and their
// places are a multiple of `spacing` apart.
pub proof fn spacing_carries_over(split: Split, spacing: Int, a: Int, b: Int) {
  require is_prime(split.prime) and divides(spacing, split.smaller) and a >= 0 and b >= 0
  claim divides(split.prime * spacing, a - b)
    == (a % split.prime == b % split.prime
      and divides(spacing, split.place_of(a) - split.place_of(b)))

  (prime, smaller) = (split.prime, split.smaller)
  apart = split.place_of(a) - split.place_of(b)
  same_remainder(prime, a, b)
  if not divides(prime, a - b) { return }

  steps = quotient(a - b, prime)
  primes.common_factor_drops(prime, spacing, steps)
  if split.is_repeated() {
    is_multiple(prime, a - b, apart)
    return
  }

  divides_both_or_neither(spacing, a - b, apart)
  if divides(prime, spacing) { divides_multiple(prime, spacing, quotient(smaller, spacing)) }
  primes.other_prime_drops(prime, spacing, steps)
}

pub proof fn places_differ(split: Split, size: Int, a: Int, b: Int) {
  require split.is_of(size) and 0 <= a < size and 0 <= b < size
  claim if a % split.prime == b % split.prime and split.place_of(a) == split.place_of(b) { a == b }

  spacing_carries_over(split, split.smaller, a, b)
}

// Every smaller ring is compared with these weights: the base ring's, or none if the prime is
// repeated.
pub spec fn Split.baseline(self, weights: [Int], base: Int) -> [Int] {
  opaque

  require @is_of(weights.size) and 0 <= base < @prime
  claim result.size == @smaller and every place in 0..@smaller {
    result[place] == if @is_repeated() { 0 } else { weights[@point_at(base, place)] }
  }

  range_list(0, @smaller)
    .map(place => if @is_repeated() { 0 } else { weights[@point_at(base, place)] })
}

// A smaller ring's weights, less the baseline.
pub spec fn Split.excess(self, weights: [Int], ring: Int, base: Int) -> [Int] {
  opaque

  require @is_of(weights.size) and 0 <= ring < @prime and 0 <= base < @prime
  claim result.size == @smaller and every place in 0..@smaller {
    result[place] == weights[@point_at(ring, place)] - @baseline(weights, base)[place]
  }

  range_list(0, @smaller)
    .map(place => weights[@point_at(ring, place)] - @baseline(weights, base)[place])
}

// This is why the split decides the question, whichever ring is the base.
pub proof fn balanced_if_each_excess_is(split: Split, weights: [Int], base: Int) {
  require split.is_of(weights.size) and 0 <= base < split.prime

  spec each_is = every ring in 0..split.prime { is_balanced(split.excess(weights, ring, base)) }
  claim if each_is { is_balanced(weights) } by {
    rings_add_up(split, weights, base, split.prime, weights)
  }

  claim every ring in 0..split.prime {
    if is_balanced(weights) { is_balanced(split.excess(weights, ring, base)) }
  } by {
    excess_is_balanced(split, weights, ring, base)
  }
}

// A polygon that would fit on the smaller rings lies on just one of them. Any other has a corner at
// the same place on each.
proof fn where_corners_go(split: Split, polygon: Polygon, point: Int) {
  spec size = split.prime * split.smaller
  spec start = split.place_of(polygon.start)

  require is_prime(split.prime) and polygon.is_on(size) and point >= 0

  claim if divides(polygon.corners, split.smaller) {
    polygon.has_corner(size, point)
      == (point % split.prime == polygon.start % split.prime
        and Polygon { ..polygon, start }.has_corner(split.smaller, split.place_of(point)))
  } else {
    not split.is_repeated() and polygon.has_corner(size, point) == (split.place_of(point) == start)
  }

  (prime, smaller, corners) = (split.prime, split.smaller, polygon.corners)
  if divides(corners, smaller) {
    spacing = quotient(smaller, corners)
    spacing_carries_over(split, spacing, point, polygon.start)
  } else {
    primes.prime_divides_a_factor(corners, smaller, prime)
    prove corners == prime
    same_remainder(smaller, point, polygon.start)
  }
}

// Turns the whole ring's polygons into those of one ring's excess.
spec fn Split.lowered(self, polygons: [Polygon], ring: Int, base: Int) -> [Polygon] {
  spec size = @prime * @smaller

  require is_prime(@prime) and 0 <= ring < @prime and 0 <= base < @prime
  require every polygon in polygons { polygon.is_on(size) }

  claim every polygon in result { polygon.is_on(@smaller) }

  last = polygons.last() else return []
  earlier = @lowered(polygons[..polygons.size - 1], ring, base)
  if not divides(last.corners, @smaller) { return earlier }
  added = if last.start % @prime == ring { last.weight } else { 0 }
  subtracted = if last.start % @prime == base and not @is_repeated() { last.weight } else { 0 }
  earlier + [Polygon { ..last, start: @place_of(last.start), weight: added - subtracted }]
}

proof fn lowered_adds_up(split: Split, whole: [Polygon], ring: Int, base: Int, place: Int) {
  spec size = split.prime * split.smaller

  require is_prime(split.prime) and 0 <= ring < split.prime and 0 <= base < split.prime
  require 0 <= place < split.smaller and every polygon in whole { polygon.is_on(size) }

  claim total_at(split.lowered(whole, ring, base), split.smaller, place)
    == total_at(whole, size, split.point_at(ring, place))
      - if split.is_repeated() { 0 } else { total_at(whole, size, split.point_at(base, place)) }

  if whole.last() is some(last) {
    lowered_adds_up(split, whole[..whole.size - 1], ring, base, place)
    where_corners_go(split, last, split.point_at(ring, place))
    where_corners_go(split, last, split.point_at(base, place))
  }
}

proof fn excess_is_balanced(split: Split, weights: [Int], ring: Int, base: Int) {
  require split.is_of(weights.size) and 0 <= ring < split.prime and 0 <= base < split.prime
  claim if is_balanced(weights) { is_balanced(split.excess(weights, ring, base)) }

  excess = split.excess(weights, ring, base)
  prove every sum: PolygonSum {
    if add_up_to(sum.polygons, weights) { is_balanced(excess) }
  } by {
    lowered = split.lowered(sum.polygons, ring, base)
    prove every place in 0..split.smaller {
      total_at(lowered, split.smaller, place) == excess[place]
    } by {
      lowered_adds_up(split, sum.polygons, ring, base, place)
    }
  }
}

// Puts a smaller ring's polygons on the whole one.
spec fn Split.raised(self, polygons: [Polygon], ring: Int) -> [Polygon] {
  require is_prime(@prime) and 0 <= ring < @prime
  require every polygon in polygons { polygon.is_on(@smaller) }
  claim every polygon in result { polygon.is_on(@prime * @smaller) }

  last = polygons.last() else return []
  divides_multiple(last.corners, @smaller, @prime)
  @raised(polygons[..polygons.size - 1], ring)
    + [Polygon { ..last, start: @point_at(ring, last.start) }]
}

proof fn raised_adds_up(split: Split, small: [Polygon], ring: Int, point: Int) {
  require is_prime(split.prime) and 0 <= ring < split.prime and point >= 0
  require every polygon in small { polygon.is_on(split.smaller) }
  claim total_at(split.raised(small, ring), split.prime * split.smaller, point)
    == if point % split.prime == ring {
      total_at(small, split.smaller, split.place_of(point))
    } else {
      0
    }

  if small.last() is some(last) {
    raised_adds_up(split, small[..small.size - 1], ring, point)
    where_corners_go(split, Polygon { ..last, start: split.point_at(ring, last.start) }, point)
  }
}

// `spread` has the weights of `small` on one ring, and nothing on the others.
proof fn one_ring_is_balanced(split: Split, small: [Int], ring: Int, spread: [Int]) {
  require split.is_of(spread.size) and small.size == split.smaller and 0 <= ring < split.prime
  require is_balanced(small) and every point in 0..spread.size {
    spread[point] == if point % split.prime == ring { small[split.place_of(point)] } else { 0 }
  }

  claim is_balanced(spread)

  prove every sum: PolygonSum {
    if add_up_to(sum.polygons, small) { is_balanced(spread) }
  } by {
    raised = split.raised(sum.polygons, ring)
    prove every point in 0..spread.size {
      total_at(raised, spread.size, point) == spread[point]
    } by {
      raised_adds_up(split, sum.polygons, ring, point)
    }
  }
}

// `partial` has the true weights on the first `count` rings, and the baseline on the rest.
proof fn rings_add_up(split: Split, weights: [Int], base: Int, count: Int, partial: [Int]) {
  require split.is_of(weights.size) and 0 <= base < split.prime and 0 <= count <= split.prime
  require every ring in 0..count { is_balanced(split.excess(weights, ring, base)) }
  require partial.size == weights.size and every point in 0..weights.size {
    partial[point] == split.partial_at(weights, base, count, point)
  }

  claim is_balanced(partial)
  decreases count

  if count > 0 {
    points = range_list(0, weights.size)
    earlier = points.map(point => split.partial_at(weights, base, count - 1, point))
    added = points.map(point => partial[point] - earlier[point])
    excess = split.excess(weights, count - 1, base)
    rings_add_up(split, weights, base, count - 1, earlier)
    prove every point in 0..weights.size {
      added[point]
        == if point % split.prime == count - 1 { excess[split.place_of(point)] } else { 0 }
    } by {
      places_differ(split, weights.size, point, split.point_at(count - 1, split.place_of(point)))
    }

    one_ring_is_balanced(split, excess, count - 1, added)
    polygons.sum_is_balanced(earlier, added, partial)
  } else if split.is_repeated() {
    // The baseline is empty.
    polygons.zeros_are_balanced(partial)
  } else {
    polygons.repeats_are_balanced(split.prime, split.baseline(weights, base), partial)
  }
}

spec fn Split.partial_at(self, weights: [Int], base: Int, count: Int, point: Int) -> Int {
  require @is_of(weights.size) and 0 <= base < @prime and 0 <= point < weights.size

  if point % @prime < count { weights[point] } else { @baseline(weights, base)[@place_of(point)] }
}

// Weight can't cancel if it's on fewer points than the ring's smallest polygon has. One smaller
// ring is then empty, so each of the others would have to cancel by itself.
pub proof fn few_points_cancel_nothing(weights: [Int], points: [Int], point: Int) {
  require 0 <= point < weights.size and primes.has_no_factor_up_to(weights.size, points.size)
  require every other in 0..weights.size { weights[other] == 0 or points.has(other) }
  claim if is_balanced(weights) { weights[point] == 0 }
  decreases weights.size

  if not is_balanced(weights) { return }
  if weights.size == 1 { return }  // No polygon fits on one point.

  prime = primes.prime_factor(weights.size, 2)
  split = Split { prime, smaller: quotient(weights.size, prime) }
  base = unused_ring(prime, points.map(other => other % prime))
  excess = split.excess(weights, point % prime, base)
  places = points.map(other => split.place_of(other))
  prove every place in 0..split.smaller { weights[split.point_at(base, place)] == 0 }
  prove every place in 0..split.smaller { excess[place] == 0 or places.has(place) }
  excess_is_balanced(split, weights, point % prime, base)
  few_points_cancel_nothing(excess, places, split.place_of(point))
  places_differ(split, weights.size, point, split.point_at(point % prime, split.place_of(point)))
}

spec fn unused_ring(count: Int, used: [Int]) -> Int {
  require used.size < count
  claim 0 <= result < count and not used.has(result)

  rings = range_list(0, count)
  if rings.first_where(ring => not used.has(ring)) is some(ring) { return ring }
  pigeonhole(rings, ring => ring, used)
  never
}
