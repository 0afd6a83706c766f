// Connects the code's sparse terms to the weights of a whole ring, which the mathematics is about.
part of balance

spec fn are_on(size: Int, terms: Terms) -> Bool {
  every point, weight in terms { 0 <= point < size and weight != 0 }
}

spec fn weight_at(terms: Terms, point: Int) -> Int { terms.get(point) else 0 }

spec fn weights_of(size: Int, terms: Terms) -> [Int] {
  range_list(0, size).map(point => weight_at(terms, point))
}

spec fn difference_of(size: Int, terms: Terms, subtracted: Terms) -> [Int] {
  range_list(0, size).map(point => weight_at(terms, point) - weight_at(subtracted, point))
}

spec fn are_dealt(by_prime: Split, terms: Terms, rings: [Terms]) -> Bool {
  rings.size == by_prime.prime
    and (every ring in rings { are_on(by_prime.smaller, ring) })
    and every point in 0..by_prime.prime * by_prime.smaller {
      weight_at(rings[point % by_prime.prime], by_prime.place_of(point)) == weight_at(terms, point)
    }
}

proof fn few_terms_settle_it(size: Int, terms: Terms) {
  require size >= 1 and are_on(size, terms)
  claim if primes.has_no_factor_up_to(size, terms.size) {
    is_balanced(weights_of(size, terms)) == terms.is_empty()
  } by {
    points = terms.entry_list().map(entry => entry.key)
    if terms.is_empty() {
      // It takes no polygons at all.
      polygons.zeros_are_balanced(weights_of(size, terms))
    } else {
      split.few_points_cancel_nothing(weights_of(size, terms), points, points[0])
    }
  }
}

proof fn each_ring_decides(by_prime: Split, terms: Terms, rings: [Terms]) {
  require primes.is_prime(by_prime.prime) and by_prime.is_repeated()
  require are_dealt(by_prime, terms, rings)
  claim is_balanced(weights_of(by_prime.prime * by_prime.smaller, terms))
    == every ring in rings { is_balanced(weights_of(by_prime.smaller, ring)) }

  weights = weights_of(by_prime.prime * by_prime.smaller, terms)
  prove every index in 0..rings.size {
    by_prime.excess(weights, index, 0) == weights_of(by_prime.smaller, rings[index])
  }

  split.balanced_if_each_excess_is(by_prime, weights, 0)
}

proof fn differences_decide(by_prime: Split, terms: Terms, rings: [Terms], chosen: Terms) {
  require primes.is_prime(by_prime.prime) and not by_prime.is_repeated()
  require are_dealt(by_prime, terms, rings) and any ring in rings { identical(ring, chosen) }
  claim is_balanced(weights_of(by_prime.prime * by_prime.smaller, terms))
    == every ring in rings { is_balanced(difference_of(by_prime.smaller, ring, chosen)) }

  weights = weights_of(by_prime.prime * by_prime.smaller, terms)
  if rings.find_where(ring => identical(ring, chosen)) is some(base) {
    prove every index in 0..rings.size {
      by_prime.excess(weights, index, base) == difference_of(by_prime.smaller, rings[index], chosen)
    }

    split.balanced_if_each_excess_is(by_prime, weights, base)
  }
}

spec fn magnitude(weight: Int) -> Int { max(weight, -weight) }

// The total weight, whatever its sign. It never grows, which is why no difference overflows.
spec fn mass_of(terms: Terms) -> Int {
  claim result >= 0

  terms.entry_list().sum(entry => magnitude(entry.value))
}

proof fn two_rings_fit(rings: [Terms], first: Terms, second: Terms) {
  require any ring in rings { identical(ring, first) }
  require any ring in rings { identical(ring, second) }
  claim identical(first, second)
    or mass_of(first) + mass_of(second) <= rings.sum(ring => mass_of(ring))
}

proof fn scaled_weights_add_up(marks: [Mark], times: Int) {
  claim marks.sum(mark => mark.weight * times) == weight_of(marks) * times

  if marks.size > 0 { scaled_weights_add_up(marks[..marks.size - 1], times) }
}
