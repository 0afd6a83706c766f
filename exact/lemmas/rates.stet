part of rates

pub proof fn highest_is_above_overall(rates: [Rate], top: Rate, total_exposure: Int) {
  require top.is_highest_of(rates) and exposure_of(rates) <= total_exposure
  claim top.count * total_exposure >= count_of(rates) * top.exposure

  if rates.last() is some(last) {
    highest_is_above_overall(rates[..rates.size - 1], top, total_exposure - last.exposure)
  }
}

pub proof fn counts_add_up(marks: [Mark], observed: [Rate]) {
  require observed.size == marks.size
  require every i in 0..marks.size { observed[i].count == marks[i].weight }
  claim count_of(observed) == weight_of(marks)

  if marks.size > 0 {
    counts_add_up(marks[..marks.size - 1], observed[..marks.size - 1])
  }
}

// No exposure is counted twice, since the rates are at different points.
pub proof fn observed_exposure_fits(marks: [Mark], observed: [Rate], end: Int) {
  require have_rising_points(observed)
  require every rate in observed {
    rate.point < end and rate.exposure == weight_on(marks, rate.point)
  }

  claim exposure_of(observed) <= weight_below(marks, end) <= weight_of(marks)

  if observed.last() is some(last) {
    observed_exposure_fits(marks, observed[..observed.size - 1], last.point)
  }
}
