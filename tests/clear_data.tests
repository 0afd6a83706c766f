// Allowing for several peaks mustn't cost clear data its tight intervals.
import circular { Cycle, Sample }
import random
import ./helpers { day_of }
import ./populations { one_peak }

test "one sharp peak has tight intervals" {
  sample = day_of([(6, 40), (7, 120), (8, 40)])
  expect "{sample.median_interval()}" == "7"
  expect sample.mean_interval() is some(interval) and interval.margin < 0.1
  spread = sample.spread_interval()
  expect 0.982 < spread.widest.resultant_length and spread.tightest.resultant_length < 0.990
}

test "a peak that's much busier than the other has tight intervals" {
  sample = day_of([(7, 700), (18, 300)])
  expect "{sample.median_interval()}" == "7"
  expect sample.mean_interval() is some(interval) and interval.margin < 0.25
}

// The figures are the average widths on these draws, of intervals that only allow for one peak.
test "a bell's intervals are at most a fifth wider than if there could only be one peak" {
  (count, plain_margin, plain_lengths, plain_medians): (Size, F64, F64, F64) =
    each((30, 45.265, 0.14289, 113.14), (100, 23.991, 0.069611, 64.034))
  samples = one_peak(1440, :bell(120.0)).drawn(count, seed: 23, draws: 2000)
  var margins = List<F64>(), lengths = List<F64>(), medians = List<F64>()
  for (sample, _) in samples {
    if sample.mean_interval() is some(interval) { margins.push(interval.margin) }
    spread = sample.spread_interval()
    lengths.push(spread.tightest.resultant_length - spread.widest.resultant_length)
    medians.push(match sample.median_interval() {
      :arcs(arcs) => arcs.sum(arc => arc.length())
      :everywhere => 1440.0
    })
  }

  expect 100 * margins.size >= 99 * samples.size
  expect average(margins) <= 1.2 * plain_margin
  expect average(lengths) <= 1.2 * plain_lengths
  expect average(medians) <= 1.2 * plain_medians
}

fn average(values: [F64]) -> F64 { values.sum() / F64(values.size) }
