// Decides exactly whether a tally's directions cancel out.
//
// Floats can't tell, since they leave a residue where the sum is 0, and lose a sum that's merely
// tiny. But the points are roots of unity, so the question can be put in whole numbers, one prime
// factor of the ring's size at a time. See Lam and Leung, "On vanishing sums of roots of unity".
import ./tally { Tally }

// A weight for each point. None is 0, and some may be negative. Each adds or subtracts different
// weights of the tally, so it fits in an Int as their total does.
type Terms = Map<Int, Int>

pub fn cancels_out(tally: Tally) -> Bool {
  sums_to_zero(tally.size, Map.of(tally.marks, mark => (Int(mark.point), Int(mark.weight))))
}

// Splits the ring into `prime` smaller rings, each turned one step from the last.
fn sums_to_zero(size: Int, terms: Terms) -> Bool {
  require size >= 1
  decreases size  // Each level at least halves it, so the recursion is shallow.

  if terms.is_empty() { return true }

  // It takes at least as many points to cancel as the smallest regular polygon on the ring has.
  prime = smallest_factor(size, at_most: terms.size) else return false
  smaller = size / prime
  is_repeated = smaller % prime == 0
  var rings = List.filled(prime, Terms())
  for point, weight in terms {
    rings[point % prime][if is_repeated { point / prime } else { point % smaller }] = weight
  }

  // If the prime divides the size again, no smaller ring can make up for another.
  if is_repeated { return rings.all(ring => sums_to_zero(smaller, ring)) }

  // Otherwise their sums sit on the corners of a regular polygon, and cancel only if they're all
  // equal. Comparing them with the sparsest keeps the differences short.
  sparsest = rings.min_by(ring => ring.size) else panic("a prime is at least 2")
  rings.all(ring => sums_to_zero(smaller, difference(copy ring, sparsest)))
}

fn smallest_factor(number: Int, at_most: Int) -> Int? {
  claim if result is some(factor) { factor >= 2 and number % factor == 0 }

  for factor in 2..=at_most {
    if number % factor == 0 { return factor }
  }

  none
}

fn difference(take terms: Terms, subtracted: Terms) -> Terms {
  for point, weight in subtracted { terms.get_or_insert(point, 0) -= weight }
  terms.retain((_, weight) => weight != 0)
  terms
}
