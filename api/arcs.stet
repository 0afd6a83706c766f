// Arcs, and the shortest ones that hold a share of a sample.
part of circular

// The positions from start forward to end, including both. If end is the lower one, the arc passes
// through 0. If they're equal, it's a single position.
pub data Arc { cycle: Cycle, start: Int, end: Int }

Arc is Shown {
  fn text(self) -> Text {
    if @start == @end { "{@start}" } else { "{@start} to {@end}" }
  }
}

// This is a whole number, except on an odd cycle whose opposites are the same. There it may end in
// a half.
pub fn Arc.length(self) -> F64 { @cycle.units(F64(@steps_to(@end))) }

pub fn Arc.contains(self, position: Int) -> Bool { @steps_to(position) <= @steps_to(@end) }

fn Arc.steps_to(self, position: Int) -> Int {
  ring.steps_forward(@cycle.ring_size(), @cycle.point_of(@start), @cycle.point_of(position))
}

fn Cycle.arc_of(self, span: Span) -> Arc {
  Arc { cycle: self, start: @position_of(span.start), end: @position_of(span.end) }
}

// A fraction of a sample's weight. It's exact, since in floats 0.07 of 100 values is more than 7.
pub type Share { pub readonly part: Int, pub readonly whole: Int } where 1 <= part <= whole

pub fn Share.new(part: Int, whole: Int) -> Share fails Problem {
  if part < 1 or part > whole { fail :share_out_of_range }
  Share { part, whole }
}

pub fn Share.percent(percent: Int) -> Share fails Problem { Share(percent, 100) }

// The least whole weight that's at least this share of the total.
fn Share.of_weight(self, total: Int) -> Int { Int((i128(total) * @part + @whole - 1) / @whole) }

// Returns every arc that holds at least this share of the weight and is as short as one can be.
// There's always at least one. They're in the order that they start, going round from 0.
pub fn Sample.shortest_arcs(self, share: Share) -> List<Arc> {
  covering.shortest_spans(@tally, share.of_weight(@tally.total)).map(span => @cycle.arc_of(span))
}
