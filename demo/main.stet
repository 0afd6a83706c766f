// A program that uses the package. It asks whether someone goes to bed later at weekends.
import circular { Arc, Cycle, Medians, Sample, Share, TestResult }

const minutes_per_day = 24 * 60

// Minutes after midnight, so -45 is a quarter past eleven. 1395 would mean the same.
const weeknights = [-75, -60, -50, -45, -45, -40, -30, -25, -20, -10, 5, 15, -55, -35, -90]
const weekends = [-20, 10, 25, 40, 45, 60, 75, 90, 130, 170]

fn clock(minutes: F64) -> Text {
  rounded = minutes.round().to_int() else panic("a time of day is finite")
  "{(rounded / 60 % 24).zero_pad(2)}:{(rounded % 60).zero_pad(2)}"
}

fn describe_arcs(arcs: [Arc]) -> Text {
  texts = arcs.map(arc => {
    start = clock(F64(arc.start))
    if arc.start == arc.end { start } else { "{start} to {clock(F64(arc.end))}" }
  })

  texts.join(", or ")
}

fn describe_medians(medians: Medians) -> Text {
  match medians {
    :arcs(arcs) => describe_arcs(arcs)
    :everywhere => "every time of day ties"
  }
}

fn describe_mean(sample: Sample) -> Text {
  mean = sample.mean() else return "undefined, since the times cancel out"
  interval = sample.mean_interval() else return "{clock(mean)}, though it could be any time"
  "{clock(mean)} (95% interval {clock(interval.start)} to {clock(interval.end)})"
}

fn describe_test(found: TestResult) -> Text {
  if found.p_value < 0.001 { "p < 0.001" } else { "p = {found.p_value.to_fixed(3)}" }
}

fn print_summary(title: Str, sample: Sample) {
  Console.print("{title} ({sample.total_weight()})")
  Console.print("  mean        {describe_mean(sample)}")
  Console.print("  spread      {sample.spread().standard_deviation.to_fixed(0)} minutes")
  Console.print("  median      {describe_medians(sample.medians())}")
  Console.print("  80% within  {describe_arcs(sample.shortest_arcs(Share.percent(80)))}")
  Console.print("  clustered   {describe_test(sample.rayleigh_test())}")
}

fn main() {
  day = Cycle(minutes_per_day)
  (work, rest) = (Sample(day, weeknights), Sample(day, weekends))
  print_summary("Weeknights", work)
  print_summary("Weekends", rest)

  later = circular.mean_difference(work, rest)
  Console.print("Weekends are {later.shift.to_fixed(0)} ± {later.margin.to_fixed(0)} minutes later")
  Console.print("  same mean   {describe_test(circular.compare_means([work, rest]))}")
  Console.print("  same spread {describe_test(circular.compare_spreads([work, rest]))}")
}
