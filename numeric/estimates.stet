// How far a sample's mean and spread may be from those of what it was drawn from. Every error that
// an interval or a comparison gives one group is worked out here, with its floors and allowances.
//
// The errors start from the sample's own moments, which assume no shape. The allowances do, since
// they were chosen by simulation on bells and on a few peaks. A long tail can defeat them.
import math { tau }
import ../exact/tally { Tally }
import ./exact_sums { mean_over }
import ./moments { Direction, Moments }
import ./plane { sine, versine }
import ./tails

// The errors are the mean vector's standard errors, divided by its length.
pub data MeanEstimate {
  direction: Direction,
  length: F64,
  sideways_error: F64,
  lengthwise_error: F64,
  covariance: F64,     // Of those two errors.
  sideways_skew: F64,  // Of the mean vector, and not of one observation.
  freedom: F64,
}

// Returns none if there's no mean, or only one observation.
pub fn MeanEstimate.of(tally: Tally, found: Moments) -> MeanEstimate? {
  direction = try found.mean
  if tally.total == 1 { return none }
  freedom = F64(tally.total - 1)
  length = found.log_length.exp()
  cloud = Cloud.of(tally, found, direction)
  sideways = max(cloud.mean_of(offset => offset.sideways.powi(2)), rounding_variance(tally))
  MeanEstimate {
    direction,
    length,
    sideways_error: (sideways / freedom).sqrt() / length,
    lengthwise_error: (cloud.mean_of(offset => offset.inward.powi(2)) / freedom).sqrt() / length,
    covariance: cloud.mean_of(offset => offset.sideways * offset.inward) / freedom / length.powi(2),
    sideways_skew: cloud.skew(sideways, offset => offset.sideways),
    freedom,
  }
}

// Half the width of a confidence interval, in turns. Returns none if the errors are large enough to
// reach the center, since the mean could then point any way.
pub fn MeanEstimate.margin(self, confidence: F64) -> F64? {
  bound = tails.student_bound(confidence, @freedom)
  (sideways, lengthwise) = (bound * @sideways_error, bound * @lengthwise_error)
  if not (sideways < 1.0 and lengthwise < 1.0) { return none }

  // Fieller's interval has each direction that a t test can't reject, judged by the error across
  // that direction and not across the sample's own mean. With two peaks those differ a lot. This is
  // its longer side.
  (slant, room) = (bound * bound * @covariance.abs(), 1.0 - lengthwise * lengthwise)
  across = slant + (slant * slant + sideways * sideways * room).sqrt()

  // A lopsided sample that's short of its far values understates the error too. This allowance was
  // chosen by simulation.
  allowance = 1.0 + @sideways_skew.abs() / 2.0

  // The first is the usual margin (Fisher, 1993, section 4.4.4), which is wider for one bell.
  max(sideways.asin(), (allowance * across).atan2(room)) / tau
}

// A mean that has an interval, with that interval's margin in turns.
pub data ClearMean { estimate: MeanEstimate, margin: F64 }

// A mean's direction is rounded in proportion to its group's lengthwise spread. If the group has
// opposite peaks, that can be more than its sideways error, and would then pass for a difference.
const least_error_per_spread = 1e-10

// The sideways error that a comparison goes by.
pub fn MeanEstimate.error_to_compare(self) -> F64 {
  lengthwise_spread = @lengthwise_error * @freedom.sqrt()
  max(@sideways_error, least_error_per_spread * lengthwise_spread)
}

// How many standard errors the mean vector is from 0. Noise adds about 2 to the square of that, one
// for each dimension, so that's taken off.
pub fn MeanEstimate.sureness(self) -> F64 { max(1.0 / @lengthwise_error.powi(2) - 2.0, 0.0).sqrt() }

// Whether noise alone would rarely make a mean this long. A mean can have a margin and not be sure.
pub fn MeanEstimate.is_sure(self, confidence: F64) -> Bool {
  @sureness() > tails.student_bound(confidence, @freedom)
}

pub fn MeanEstimate.turns_to(self, other: MeanEstimate) -> F64 {
  @direction.turns_to(other.direction.point, other.direction.offset)
}

pub fn MeanEstimate.count(self) -> F64 { @freedom + 1.0 }

// The sum over the observations of the squared sine of each one's angle from the mean.
pub fn MeanEstimate.sideways_squares(self) -> F64 {
  (@error_to_compare() * @length).powi(2) * @freedom * @count()
}

// The scatter is the variance of the unit vectors, which is 1 - length². Values that all agree have
// none, and so give only an upper bound.
pub type ScatterEstimate = all_agree(LogScatter) | varied(ObservedScatter)

// An estimate without bias. It's kept as a logarithm, whose error is closer to normal.
pub data LogScatter { value: F64, error: F64, freedom: F64 }

// The sample's own scatter, which is above 0. Nothing here has a correction or an allowance.
pub type ObservedScatter {
  value: F64,
  squared_error: F64,  // As a share of the value's square.
  skew: F64,           // Of that error.
  count: F64,
  freedom: F64,
}

// Returns none if there's only one observation.
pub fn ScatterEstimate.of(tally: Tally, found: Moments) -> ScatterEstimate? {
  if tally.total == 1 { return none }
  (count, freedom) = (F64(tally.total), F64(tally.total - 1))
  value = -(2.0 * found.log_length).expm1()

  // Values that all agree would have no logarithm, so they count as if one were half a step off.
  // This error lets a 95% interval reach past three that are a whole step off (the rule of three).
  if value == 0.0 {
    most = 2.0 * versine(0.5 / F64(tally.size)) / count
    return :all_agree(LogScatter { value: most.ln(), error: 1.5, freedom })
  }

  (variance, skew) = lengthwise_shape(tally, found, value)
  squared_error = 4.0 * (1.0 - value) * variance / (freedom * value.powi(2))
  :varied(ObservedScatter { value, squared_error, skew, count, freedom })
}

// The ends of a confidence interval for the scatter's logarithm.
pub fn ScatterEstimate.log_bounds(self, confidence: F64) -> (F64, F64) {
  match self {
    // The true scatter may be 0 too.
    :all_agree(most) => {
      (-F64.infinity(), most.value + tails.student_bound(confidence, most.freedom) * most.error)
    }
    :varied(observed) => observed.log_bounds(tails.student_bound(confidence, observed.freedom))
  }
}

// The usual margin suits one bell, but trusts the sample's own error, and other shapes can make
// that too small on either side.
fn ObservedScatter.log_bounds(self, bound: F64) -> (F64, F64) {
  usual = @corrected()
  margin = bound * usual.error
  (min(usual.value - margin, @least(bound).ln()), max(usual.value + margin, @most(bound).ln()))
}

fn ObservedScatter.corrected(self) -> LogScatter {
  // A small sample usually misses its distribution's tails, and so understates its own error. This
  // allowance was chosen by simulation. Without it, a 5% test of two groups of 10 rejects 9%.
  allowance = 1.0 + 3.0 / @count

  // That error is the first term in the variance of a U-statistic. This is the most that the second
  // can be.
  second = 2.0 / (@count * @freedom)
  LogScatter {
    value: (@value * @count / @freedom).ln(),
    error: (allowance * @squared_error + second).sqrt(),
    freedom: @freedom,
  }
}

// Two peaks that are split evenly have next to no error along their mean vector. But an error
// across it lengthens it too, by its square, and that's at most the second term.
fn ObservedScatter.least(self, bound: F64) -> F64 {
  fall = bound * @squared_error.sqrt() + bound * bound / @freedom

  // On Wilson and Hilferty's scale, this holds even if a stray or two make all of the scatter.
  @value * max(1.0 - fall / 3.0, 0.0).powi(3)
}

// A wide bell behind other peaks shows only in a few far values, and a sample that's short of those
// understates both its scatter and its error. So the error has a floor, which is about 70% of a
// single bell's, and an allowance for skew. Both were chosen by simulation.
fn ObservedScatter.most(self, bound: F64) -> F64 {
  error = max(@squared_error.sqrt(), ((1.0 - @value) / @freedom).sqrt())
  @value * (1.0 + bound * error * (1.0 + max(@skew, 0.0) * bound * bound / 3.0))
}

// A huge group that's split evenly between two positions can have an error that's less than the
// rounding in its estimate. That rounding would then pass for a difference.
const least_scatter_error = 1e-10

pub fn ObservedScatter.to_compare(self) -> LogScatter {
  usual = @corrected()
  LogScatter { ..usual, error: max(usual.error, least_scatter_error) }
}

// A group whose values all agree can show that it's tighter than the rest, but never wider. So it
// counts as no more than `typical`, which is the logarithm that the groups that vary have together.
pub fn ScatterEstimate.to_compare(self, typical: F64) -> LogScatter {
  match self {
    :all_agree(most) => LogScatter { ..most, value: min(most.value, typical) }
    :varied(observed) => observed.to_compare()
  }
}

// Offsets that are less than this share of the scatter may be only rounding, and have no skew.
const least_offset_per_scatter = 1e-6

// The variance of the unit vectors along their mean, and the skew of that mean toward the center.
fn lengthwise_shape(tally: Tally, found: Moments, scatter: F64) -> (F64, F64) {
  mean = found.mean else return (0.0, 0.0)
  cloud = Cloud.of(tally, found, mean)
  variance = cloud.mean_of(offset => offset.inward.powi(2))
  least_variance = (least_offset_per_scatter * scatter).powi(2)
  (variance, cloud.skew(max(variance, least_variance), offset => offset.inward))
}

// A mark's unit vector less the mean vector, across that and along it toward the center.
type Offset { sideways: F64, inward: F64 }

// There's an offset for each of the tally's marks.
type Cloud { tally: read Tally, offsets: List<Offset> }

fn Cloud.of(tally: Tally, found: Moments, mean: Direction) -> Cloud {
  center = -found.log_length.expm1()
  offsets = tally.marks.map(mark => {
    turns = mean.turns_to(mark.point)
    Offset { sideways: sine(turns), inward: versine(turns) - center }
  })

  Cloud { tally, offsets }
}

fn Cloud.mean_of(self, f: fn(Offset) -> F64) -> F64 { mean_over(@tally, at => f(@offsets[at])) }

// The skewness of the mean of one part of the offsets, given that part's variance.
fn Cloud.skew(self, variance: F64, part_of: fn(Offset) -> F64) -> F64 {
  @mean_of(offset => part_of(offset).powi(3)) / (variance * (variance * F64(@tally.total)).sqrt())
}

// What rounding to a whole position hides. Without it, two equal values would claim certainty.
fn rounding_variance(tally: Tally) -> F64 { (tau / F64(tally.size)).powi(2) / 12.0 }
