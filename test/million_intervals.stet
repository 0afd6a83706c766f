// Finds the intervals of a million distinct values, and fails if they're wrong or take far too
// long.
import circular { Cycle, Sample }
import ./timing { passes }

const length = 1 << 50

// A light value at every position of a grid, behind two heavy peaks that all but face each other.
// The far side is then nearly tied, so each gap there is a candidate for the median.
fn two_peaks(short_of_opposite: Int) -> Sample {
  grid = List.filled_by(1 << 20, at => ((at << 30) + 1, 1))
  peaks = [(0, 1 << 45), (length / 2 - short_of_opposite, 1 << 45)]
  Sample.weighted(Cycle(length), grid + peaks)
}

fn main() -> u8 {
  (tied, apart) = (two_peaks(1 << 20), two_peaks(1 << 29))
  clear = two_peaks(length / 4)

  far_side = 3 * length / 4
  true_length = 0.5.sqrt() * F64(1 << 46) / F64(clear.total_weight())  // The grid cancels out.

  has_passed = passes("all three intervals", () => {
    spread = clear.spread_interval()
    are_right = [
      tied.median_interval().contains(far_side) and not apart.median_interval().contains(far_side),
      clear.mean_interval() is some(mean) and mean.start < F64(length / 8) < mean.end,
      spread.widest.resultant_length < true_length < spread.tightest.resultant_length,
    ]

    Console.print("the medians, the mean and the spread are right: {are_right}")
    are_right.all(is_right => is_right)
  })

  if has_passed { 0 } else { 1 }
}
