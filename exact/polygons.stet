// What it means for directions to cancel out, in whole numbers. None of it runs.
//
// The corners of a regular polygon cancel out, and so does anything that's made by adding and
// subtracting such polygons. Nothing else does, and polygons with a prime number of corners are
// enough. That's the theorem of Rédei, de Bruijn and Schoenberg, which isn't proved here. See Lam
// and Leung, "On vanishing sums of roots of unity".
import ./primes { divides, is_prime }

part lemmas/polygons

// It has a corner at `start`. Each corner has this weight, which may be negative.
pub spec data Polygon { corners: Int, start: Int, weight: Int }
pub spec data PolygonSum { polygons: List<Polygon> }

// Takes the weight at each point of a ring.
pub spec fn is_balanced(weights: [Int]) -> Bool {
  opaque
  any sum: PolygonSum { add_up_to(sum.polygons, weights) }
}

pub spec fn add_up_to(polygons: [Polygon], weights: [Int]) -> Bool {
  (every polygon in polygons { polygon.is_on(weights.size) })
    and every point in 0..weights.size { total_at(polygons, weights.size, point) == weights[point] }
}

pub spec fn total_at(polygons: [Polygon], size: Int, point: Int) -> Int {
  polygons.sum(polygon => if polygon.has_corner(size, point) { polygon.weight } else { 0 })
}

pub spec fn Polygon.is_on(self, size: Int) -> Bool {
  is_prime(@corners) and divides(@corners, size) and 0 <= @start < size
}

pub spec fn Polygon.has_corner(self, size: Int, point: Int) -> Bool {
  @corners >= 1 and divides(size / @corners, point - @start)
}
