// The chance that a statistic reaches a given value, for each distribution that the tests use.

pub fn normal(z: F64) -> F64 { (z / 2.0.sqrt()).erfc() / 2.0 }

// The chance that heads lead tails by at least this much, with a continuity correction.
pub fn coin_lead(lead: F64, tosses: F64) -> F64 { normal((lead - 1.0) / tosses.sqrt()) }

// The chance that the mean of `count` random unit vectors is at least this long. It's Zar's
// approximation, rearranged so that it doesn't subtract two huge numbers.
pub fn rayleigh(length: F64, count: F64) -> F64 {
  root = (1.0 + 4.0 * count + 4.0 * count * count * (1.0 - length * length)).sqrt()
  (-4.0 * (count * length).powi(2) / (1.0 + 2.0 * count + root)).exp()
}

// A small group's part in a statistic can average several percent more than the theory says. That's
// lost in the noise of two groups, but in thousands it would pass for a difference.
pub fn discounted(statistic: F64, groups: Int) -> F64 {
  statistic / (1.0 + 0.1 * F64(groups - 2) / F64(groups))
}

// Past this many degrees of freedom in its denominator, F is closer to its limit than floats could
// compute it.
const endless_freedom = 1e8

// Fisher's F distribution, with the degrees of freedom of its numerator and denominator.
pub fn fisher(f: F64, above: F64, below: F64) -> F64 {
  if below > endless_freedom { return chi_square(f * above, above) }
  whole = below + above * f
  if (below / whole) * (above + below + 4.0) < below + 2.0 {
    lower_beta(below / 2.0, above / 2.0, below / whole)
  } else {
    1.0 - lower_beta(above / 2.0, below / 2.0, above * f / whole)
  }
}

// The t for which Student's distribution has this much of its chance between -t and t.
pub fn student_bound(confidence: F64, freedom: F64) -> F64 {
  var low = 1e-20, high = 1e20
  for _ in 0..60 {
    middle = (low * high).sqrt()
    if fisher(middle * middle, 1.0, freedom) > 1.0 - confidence {
      low = middle
    } else {
      high = middle
    }
  }

  high
}

// The most heads that a fair coin can show before a two-sided test at this confidence rejects it.
pub fn most_heads(tosses: Int, confidence: F64) -> Int {
  half = tosses / 2
  half + (tosses - half).partition_point(extra => {
    2.0 * heads_at_least(half + extra + 1, tosses) > 1.0 - confidence
  })
}

// The average lead of heads over tails, in the outcomes on one side that a test at this confidence
// rejects. No sum of as many scores from -1 to 1, with no positive mean, passes it more often than
// that. The coin's own bound wouldn't serve, since a score just above -1 can carry a sum past it.
pub fn most_lead(tosses: Int, confidence: F64) -> F64 {
  most = most_heads(tosses, confidence)
  lead = F64(most - (tosses - most))
  if most == tosses { return lead }

  // The second term is de Moivre's sum of each greater lead times its chance.
  beyond = heads_at_least(most + 1, tosses)
  further = if most + 1 == tosses { 0.0 } else { heads_at_least(most + 2, tosses) }
  lead + (F64(most + 1) * (beyond - further) - lead * beyond) / ((1.0 - confidence) / 2.0)
}

// For more than half the tosses. Past a million, the normal approximation is as good.
fn heads_at_least(heads: Int, tosses: Int) -> F64 {
  others = tosses - heads
  if tosses > 1_000_000 { return coin_lead(F64(heads - others), F64(tosses)) }
  lower_beta(F64(heads), F64(others + 1), 0.5)
}

// This is the upper incomplete gamma function, by a series below the mean and a continued fraction
// above it (DLMF 8.7.1 and 8.9.2).
pub fn chi_square(statistic: F64, freedom: F64) -> F64 {
  (a, x) = (freedom / 2.0, statistic / 2.0)
  scale = (a * x.ln() - x - a.ln_gamma()).exp()
  if x > a + 1.0 {
    return scale / continued_fraction(x + 1.0 - a, depth => {
      n = F64(depth)
      (n * (a - n), x + 1.0 - a + 2.0 * n)
    })
  }

  var term = 1.0 / a, sum = 0.0, divisor = a
  while term > sum * F64.epsilon() {
    sum += term
    divisor += 1.0
    term *= x / divisor
  }

  1.0 - scale * sum
}

// The incomplete beta function (DLMF 8.17.22). It converges quickly if x is below about a / (a +
// b).
fn lower_beta(a: F64, b: F64, x: F64) -> F64 {
  log_beta = a.ln_gamma() + b.ln_gamma() - (a + b).ln_gamma()
  scale = (a * x.ln() + b * (-x).log1p() - log_beta).exp() / a
  scale / continued_fraction(1.0, depth => {
    (n, m) = (F64(depth), F64(depth / 2))
    factor = if depth % 2 == 0 { m * (b - m) } else { -(a + m) * (a + b + m) }
    (factor * x / ((a + n - 1.0) * (a + n)), 1.0)
  })
}

// Evaluates first + a1 / (b1 + a2 / (b2 + …)) by Lentz's method, where level(n) is (an, bn).
fn continued_fraction(first: F64, level: fn(Int) -> (F64, F64)) -> F64 {
  var value = first, upper = first, lower = 0.0, change = 0.0, depth = 0
  while (change - 1.0).abs() > 1e-15 {
    depth += 1
    (a, b) = level(depth)
    upper = b + a / upper
    lower = 1.0 / (b + a * lower)
    change = upper * lower
    value *= change
  }

  value
}
