// Baselines and samples that the tests of several files share.
import circular { Baseline, Cycle, Opposites, Sample }
import math { tau }
import ./helpers { SmallPosition, SmallWeight }

// Positions on a cycle, each with its exposure.
pub data Survey { cycle: Cycle, positions: List<Int>, exposures: List<Int> }

pub fn Survey.baseline(self) -> Baseline { Baseline(@cycle, @paired(@exposures)) }

// Takes a count for each position.
pub fn Survey.sample(self, counts: [Int]) -> Sample { Sample.weighted(@cycle, @paired(counts)) }

fn Survey.paired(self, numbers: [Int]) -> List<(Int, Int)> {
  List.filled_by(numbers.size, index => (@positions[index], numbers[index]))
}

pub fn Survey.turned(self, by_steps: Int) -> Survey {
  Survey { ..self, positions: @positions.map(position => position + by_steps) }
}

pub fn Survey.times(self, factor: Int) -> Survey {
  Survey { ..self, exposures: @exposures.map(exposure => exposure * factor) }
}

// The distance after which directions repeat.
pub fn Survey.period(self) -> F64 {
  F64(@cycle.length) / if @cycle.opposites == :same { 2.0 } else { 1.0 }
}

// How far apart two directions are, the short way round.
pub fn Survey.distance(self, from: F64, to: F64) -> F64 {
  min((to - from).floor_mod(@period()), (from - to).floor_mod(@period()))
}

pub fn Survey.chances(self) -> List<F64> {
  @exposures.map(exposure => F64(exposure) / F64(@exposures.sum()))
}

pub fn Survey.cosines(self, toward: F64) -> List<F64> {
  @positions.map(position => (tau * (F64(position) - toward) / @period()).cos())
}

// Its positions are evenly spaced from 0.
pub fn spaced(length: Int, step: Int, exposures: [Int]) -> Survey {
  positions = List.filled_by(exposures.size, index => index * step)
  Survey { cycle: Cycle(length), positions, exposures }
}

pub fn months() -> Survey {
  spaced(12, 1, [31, 28, 31, 30, 31, 30, 31, 31, 30, 31, 30, 31])
}

pub fn traffic() -> Survey { spaced(24, 4, [2, 1, 6, 10, 12, 5]) }
pub fn daylight() -> Survey { spaced(24, 1, List.filled(13, 10)).turned(6) }
pub fn vane() -> Survey { spaced(360, 45, List.filled(8, 1)) }
pub fn rare_third() -> Survey { spaced(3, 1, [1000, 1000, 1]) }
pub fn even_day() -> Survey { spaced(24, 1, List.filled(24, 5)) }

pub fn roads() -> Survey {
  Survey { cycle: Cycle(360, :same), positions: [0, 180, 60, -60], exposures: [1, 1, 6, 6] }
}

// Exposure at each of 72 positions, which falls away from 0 as this power of the distance.
pub fn long_tailed(power: F64, is_one_sided: Bool) -> Survey {
  spaced(72, 1, List.filled_by(72, position => {
    distance = if is_one_sided { position } else { min(position, 72 - position) }
    (1e12 / F64(distance + 1).pow(power)).ceil().to_int() else panic("it's at most 1e12")
  }))
}

pub const crashes = [80, 50, 240, 200, 120, 100]

pub type StudyLength = Int where 5 <= it <= 16
pub type StudyExposure = Int where 1 <= it <= 9

// A generated baseline and sample. The first three positions are neighbors, so that they have three
// directions, and the first has an observation.
pub data Study {
  length: StudyLength,
  opposites: Opposites,
  first: SmallPosition,
  neighbors: [(StudyExposure, SmallWeight); 3],
  rest: List<(SmallPosition, StudyExposure, SmallWeight)>,
}

pub fn Study.survey(self) -> Survey {
  Survey {
    cycle: Cycle(@length, @opposites),
    positions: List.filled_by(3, step => @first + step) + @rest.map(row => Int(row.0)),
    exposures: @neighbors.map(row => Int(row.0)) + @rest.map(row => Int(row.1)),
  }
}

pub fn Study.counts(self) -> List<Int> {
  var counts = @neighbors.map(row => Int(row.1)) + @rest.map(row => Int(row.2))
  counts[0] += 1
  counts
}
