part of polygons

pub proof fn balanced_by(sum: PolygonSum, weights: [Int]) {
  require add_up_to(sum.polygons, weights)
  claim is_balanced(weights)
}

pub proof fn zeros_are_balanced(weights: [Int]) {
  require every weight in weights { weight == 0 }
  claim is_balanced(weights)
}

pub proof fn sum_is_balanced(first: [Int], second: [Int], both: [Int]) {
  require is_balanced(first) and is_balanced(second) and first.size == second.size
  require both.size == first.size
  require every point in 0..both.size { both[point] == first[point] + second[point] }
  claim is_balanced(both)

  prove every a: PolygonSum {
    every b: PolygonSum {
      if add_up_to(a.polygons, first) and add_up_to(b.polygons, second) { is_balanced(both) }
    }
  } by {
    balanced_by(PolygonSum { polygons: a.polygons + b.polygons }, both)
  }
}

// A pattern that comes round a prime number of times has a polygon for each of its points.
pub proof fn repeats_are_balanced(prime: Int, pattern: [Int], weights: [Int]) {
  spec period = pattern.size

  require is_prime(prime) and period >= 1 and weights.size == prime * period
  require every point in 0..weights.size { weights[point] == pattern[point % period] }

  claim is_balanced(weights)

  balanced_by(PolygonSum { polygons: polygons_of(prime, pattern, pattern.size) }, weights)
}

// The polygons for the first few points of the pattern.
spec fn polygons_of(prime: Int, pattern: [Int], count: Int) -> [Polygon] {
  spec period = pattern.size

  require is_prime(prime) and period >= 1 and 0 <= count <= period

  claim every polygon in result { polygon.is_on(prime * period) }
  claim every point in 0..prime * period {
    total_at(result, prime * period, point)
      == if point % period < count { pattern[point % period] } else { 0 }
  } by {
    if count > 0 { primes.same_remainder(period, point, count - 1) }
  }

  if count == 0 { return [] }
  primes.is_multiple(prime, prime * pattern.size, pattern.size)
  polygons_of(prime, pattern, count - 1)
    + [Polygon { corners: prime, start: count - 1, weight: pattern[count - 1] }]
}
