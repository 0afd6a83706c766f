// Carries what's proved of the ring's weights over to the caller's positions.
part of circular

proof fn same_polygons_serve(sample: Sample, parts: [Polygon]) {
  claim sample.is_made_of(parts) == polygons.add_up_to(parts, sample.tally.weights())

  size = sample.tally.size
  if sample.is_made_of(parts) {
    prove every point in 0..size {
      polygons.total_at(parts, size, point) == sample.tally.weights()[point]
    } by {
      weight_at_a_position(sample, sample.cycle.position_of(point))
    }
  } else if polygons.add_up_to(parts, sample.tally.weights()) {
    prove every position: Int {
      polygons.total_at(parts, size, sample.cycle.steps(0, position))
        == sample.weight_between(position, position)
    } by {
      weight_at_a_position(sample, position)
    }
  }
}

proof fn cancelling_is_balance(sample: Sample) {
  claim sample.cancels_out() == polygons.is_balanced(sample.tally.weights())

  prove every sum: PolygonSum {
    sample.is_made_of(sum.polygons) == polygons.add_up_to(sum.polygons, sample.tally.weights())
  } by {
    same_polygons_serve(sample, sum.polygons)
  }
}
