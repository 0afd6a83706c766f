test "scores that all matter equally give the chi-square distribution" {
  leverages = [Leverage { value: 2.0, weight: 140 }]
  expect tail(9.0, 2.0, leverages, [10, 30, 100]).is_near(0.0610994809603, 1e-9)
}

// A group of 1,000 holds `found` rare values, where its share of them is `expected`. The other
// group is so large that the count follows a Poisson distribution.
fn rare_count_tail(found: Int, expected: F64) -> F64 {
  total = 1_000_000_000_000
  rare = (expected * 1e9).round().to_int() else panic("it's finite")
  odds = F64(rare) / F64(total - rare)
  leverages = [
    Leverage { value: 1.0 / odds, weight: rare },
    Leverage { value: odds, weight: total - rare },
  ]
  tail((F64(found) - expected).powi(2) / expected, 1.0, leverages, [1000, total - 1000])
}

test "a count of rare values gets its exact chance, to within a factor of 3" {
  (found, expected, exact) = each(
    (1, 0.000001, 0.000001),
    (1, 0.01, 0.00995),
    (2, 0.1, 0.00468),
    (3, 0.1, 0.000155),
    (4, 1.0, 0.019),
    (6, 1.0, 0.000594),
    (13, 5.0, 0.00202),
  )

  expect exact / 3.0 <= rare_count_tail(found, expected) <= exact * 3.0
}
