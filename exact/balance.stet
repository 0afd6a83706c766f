// Decides exactly whether a tally's directions cancel out, or lean just as another's do.
//
// Floats can't tell, since they leave a residue where the sum is 0, and lose a sum that's merely
// tiny. But the points are roots of unity, so the question can be put in whole numbers, one prime
// factor of the ring's size at a time. See Lam and Leung, "On vanishing sums of roots of unity".
import ./lemmas/split { Split }
import ./polygons { is_balanced }
import ./primes
import ./tally { Mark, Tally, Weight, weight_of, weight_on }

part lemmas/balance

// A weight for each point. None is 0, and some may be negative. Each adds or subtracts different
// terms that the search began with, so it fits in an i128 as their total does.
type Terms = Map<Int, i128>

pub fn cancels_out(tally: Tally) -> Bool {
  claim never panics except ["deep recursion"]
  claim terminates
  claim result == is_balanced(tally.weights())

  sums_to_zero(tally.size, terms_of(tally, 1))
}

// Whether two tallies' mean vectors are the same.
pub fn have_same_mean(first: Tally, second: Tally) -> Bool {
  proved require first.size == second.size
  claim never panics except ["deep recursion"]
  claim terminates
  claim result == is_balanced(first.surplus_over(second))

  excess = difference(terms_of(first, second.total), terms_of(second, first.total))
  sums_to_zero(first.size, excess)
}

fn terms_of(tally: Tally, times: Weight) -> Terms {
  claim are_on(tally.size, result) and mass_of(result) <= tally.total * times
  claim every point: Int {
    weight_at(result, point) == weight_on(tally.marks, point) * times
  }

  terms = Map.of(tally.marks, mark => (Int(mark.point), i128(mark.weight) * times))
  prove mass_of(terms) <= tally.marks.sum(mark => mark.weight * times)
  proof scaled_weights_add_up(tally.marks, times)
  terms
}

// Splits the ring into `prime` smaller rings, each turned one step from the last.
fn sums_to_zero(size: Int, terms: Terms) -> Bool {
  require size >= 1
  proved require are_on(size, terms) and mass_of(terms) <= i128.max_value()
  claim result == is_balanced(weights_of(size, terms))
  decreases size  // Each level at least halves it, so the recursion is shallow.

  proof few_terms_settle_it(size, terms)
  if terms.is_empty() { return true }

  // It takes at least as many points to cancel as the smallest regular polygon on the ring has.
  prime = smallest_factor(size, at_most: terms.size) else return false
  smaller = size / prime
  rings = deal_out(terms, prime, smaller)
  prove every ring in rings { mass_of(ring) <= mass_of(terms) }

  // If the prime divides the size again, no smaller ring can make up for another.
  if smaller % prime == 0 {
    proof each_ring_decides(Split { prime, smaller }, terms, rings)
    return rings.all(ring => sums_to_zero(smaller, ring))
  }

  // Otherwise their sums sit on the corners of a regular polygon, and cancel only if they're all
  // equal. Comparing them with the sparsest keeps the differences short.
  sparsest = rings.min_by(ring => ring.size) else panic("a prime is at least 2")
  proof differences_decide(Split { prime, smaller }, terms, rings, sparsest)
  for ring in rings {
    proof two_rings_fit(rings, ring, sparsest)
    excess = difference(copy ring, sparsest)
    prove weights_of(smaller, excess) == difference_of(smaller, ring, sparsest)
    if not sums_to_zero(smaller, excess) { return false }
  }

  true
}

fn deal_out(terms: Terms, prime: Int, smaller: Int) -> List<Terms> {
  proved require primes.is_prime(prime) and smaller >= 1 and are_on(prime * smaller, terms)
  claim are_dealt(Split { prime, smaller }, terms, result)
  claim result.sum(ring => mass_of(ring)) <= mass_of(terms)

  spec by_prime = Split { prime, smaller }
  is_repeated = smaller % prime == 0
  var rings = List.filled(prime, Terms())
  for point, weight in terms {
    invariant rings.size == prime and every ring in rings { are_on(smaller, ring) }
    invariant rings.sum(ring => mass_of(ring))
        + _rest.entry_list().sum(entry => magnitude(entry.value))
      <= mass_of(terms)
    invariant every other in 0..prime * smaller {
      weight_at(rings[other % prime], by_prime.place_of(other))
        == if _rest.has(other) { 0 } else { weight_at(terms, other) }
    }

    prove every other in 0..prime * smaller {
      other == point
        or other % prime != point % prime
        or by_prime.place_of(other) != by_prime.place_of(point)
    } by {
      split.places_differ(by_prime, prime * smaller, other, point)
    }

    rings[point % prime][if is_repeated { point / prime } else { point % smaller }] = weight
  }

  rings
}

fn smallest_factor(number: Int, at_most: Int) -> Int? {
  claim if result is some(factor) { factor >= 2 and number % factor == 0 }
  claim primes.has_no_factor_up_to(
    number,
    if result is some(factor) { factor - 1 } else { at_most },
  )

  for factor in 2..=at_most {
    if number % factor == 0 { return factor }
  }

  none
}

fn difference(take terms: Terms, subtracted: Terms) -> Terms {
  proved require identical(terms, subtracted)
    or mass_of(terms) + mass_of(subtracted) <= i128.max_value()
  claim mass_of(result) <= i128.max_value()
  claim every point: Int {
    weight_at(result, point) == weight_at(old terms, point) - weight_at(subtracted, point)
  }

  claim every _, weight in result { weight != 0 }

  for point, weight in subtracted {
    invariant mass_of(terms) + _rest.entry_list().sum(entry => magnitude(entry.value))
      <= mass_of(old terms) + mass_of(subtracted)
    invariant every other: Int {
      weight_at(terms, other)
        == weight_at(old terms, other)
          - if _rest.has(other) { 0 } else { weight_at(subtracted, other) }
    }

    terms.get_or_insert(point, 0) -= weight
  }

  terms.retain((_, weight) => weight != 0)
  terms
}
