import ./watson

fn even_curve(size: Size) -> Curve {
  shares = List.filled(size, 1.0 / F64(size))
  Curve.of(shares, shares)
}

test "three even points give a plain chi-square" {
  curve = even_curve(3)
  expect curve.scale.is_near(1.0 / 27.0, 1e-15) and curve.freedom.is_near(2.0, 1e-12)
}

test "on even points the curve is close to the exact tail" {
  (size, statistic) = (each(4, 7, 24, 1000), each(0.1, 0.187, 0.268, 0.385))
  curve = even_curve(size)
  found = tails.chi_square((statistic - curve.mean) / curve.scale + curve.freedom, curve.freedom)
  exact = watson.tail(statistic, size)
  expect found.is_near(exact, 0.12 * exact)
}

test "a point with nearly all the exposure leaves the variance of the count that's elsewhere" {
  curve = Curve.of([1.0, 1e-18, 3e-18], [0.5, 2e-18, 0.5])
  expect curve.mean.is_near(1e-18, 1e-30) and curve.freedom.is_near(1.0, 1e-12)
}
