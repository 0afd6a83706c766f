// The references invert the Laplace transform of the weighted sum of chi-squares, at 30 digits.
expect tail(0.2, 2).is_near(0.0736382701203, 1e-10)
expect tail(0.2, 3).is_near(0.0672055127397, 1e-10)
expect tail(0.01, 4).is_near(0.939972123329, 1e-10)
expect tail(0.02, 6).is_near(0.921865059431, 1e-10)
expect tail(0.187, 7).is_near(0.057188773881, 1e-10)
expect tail(0.5, 24).is_near(0.000108494964947, 1e-10)
expect tail(0.01, 360).is_near(0.99996973781, 1e-10)

test "a huge ring has the published critical values of a continuous circle" {
  expect tail(0.187, Int.max_value()).is_near(0.05, 0.0005)
  expect tail(0.268, 1 << 62).is_near(0.01, 0.0001)
}

test "the tail falls from 1 to 0" {
  size = each(2, 3, 4, 6, 12, 201, 202, 203, 86_400)
  var previous = 1.0
  expect tail(1e-30, size).is_near(1.0, 1e-9)
  for power in -60..30 {
    next = tail(1.3.powi(power), size)
    expect 0.0 <= next <= previous + 1e-12
    previous = next
  }

  expect previous == 0.0
}
