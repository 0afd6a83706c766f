// Arcs, and the shortest ones that hold a share of a sample.
part of circular

// The positions from start forward to end, including both. If end is the lower one, the arc passes
// through 0. If they're equal, it's a single position. On an odd cycle whose opposites are the
// same, an end in the second half stands for its opposite, so on a cycle of 7, "4 to 1" runs from
// 0.5 to 1.
pub data Arc { cycle: Cycle, start: Int, end: Int }

Arc is Shown {
  fn text(self) -> Text {
    if @start == @end { "{@start}" } else { "{@start} to {@end}" }
  }
}

// This is a whole number, except on an odd cycle whose opposites are the same. There it may end in
// a half.
pub fn Arc.length(self) -> F64 {
  claim never panics
  claim terminates

  @cycle.units(F64(@steps_to(@end)))
}

pub fn Arc.contains(self, position: Int) -> Bool {
  claim never panics
  claim terminates
  claim result == @covers(position)

  @steps_to(position) <= @steps_to(@end)
}

fn Arc.steps_to(self, position: Int) -> Int {
  claim result == @cycle.steps(@start, position) by { steps_are_gaps(@cycle, @start, position) }

  ring.steps_forward(@cycle.ring_size(), @cycle.point_of(@start), @cycle.point_of(position))
}

fn Cycle.arc_of(self, span: Span) -> Arc {
  Arc { cycle: self, start: @position_of(span.start), end: @position_of(span.end) }
}

// A fraction of a sample's weight. It's exact, since in floats 0.07 of 100 values is more than 7.
pub type Share { pub readonly part: Int, pub readonly whole: Int } where 1 <= part <= whole

pub fn Share.new(part: Int, whole: Int) -> Share fails Problem {
  claim never panics
  claim succeeds == (1 <= part <= whole)
  claim if succeeds { result.part == part and result.whole == whole }

  if part < 1 or part > whole { fail :share_out_of_range }
  Share { part, whole }
}

pub fn Share.percent(percent: Int) -> Share fails Problem {
  claim never panics
  claim succeeds == (1 <= percent <= 100)
  claim if succeeds { result.part * 100 == percent * result.whole }

  Share(percent, 100)
}

// The least whole weight that's at least this share of the total.
fn Share.of_weight(self, total: Int) -> Int {
  require total >= 1
  claim 1 <= result <= total
  claim (result - 1) * @whole < total * @part <= result * @whole

  Int((i128(total) * @part + @whole - 1) / @whole)
}

// Returns every arc that holds at least this share of the weight and is as short as one can be.
// There's always at least one. They're in the order that they start, going round from 0.
pub fn Sample.shortest_arcs(self, share: Share) -> List<Arc> {
  claim never panics
  claim terminates
  claim result.size > 0
  claim every arc in result {
    arc.cycle == @cycle and @is_shortest_arc(share, arc.start, arc.end)
  }

  claim every start: Int {
    every end: Int {
      if @is_shortest_arc(share, start, end) {
        any arc in result { arc.runs_between(start, end) }
      }
    }
  }

  claim @cycle.are_in_order(result)

  needed = share.of_weight(@tally.total)
  spans = covering.shortest_spans(@tally, needed)
  arcs = spans.map(span => @cycle.arc_of(span))
  proof shortest_spans_are_shortest_arcs(self, share, needed, spans, arcs)
  proof arcs_keep_order(@cycle, spans, arcs)
  arcs
}

pub spec fn Sample.holds_share(self, share: Share, start: Int, end: Int) -> Bool {
  @weight_between(start, end) * share.whole >= @total_weight() * share.part
}

pub spec fn Sample.is_shortest_arc(self, share: Share, start: Int, end: Int) -> Bool {
  @holds_share(share, start, end) and every from: Int {
    every to: Int {
      if @holds_share(share, from, to) { @cycle.steps(from, to) >= @cycle.steps(start, end) }
    }
  }
}

// Each arc starts further round from 0 than the one before it, so none comes twice. Its ends are
// the lowest positions, from 0 up, that have their directions.
pub spec fn Cycle.are_in_order(self, arcs: [Arc]) -> Bool {
  (every arc in arcs { @is_lowest(arc.start) and @is_lowest(arc.end) })
    and every j in 0..arcs.size {
      every i in 0..j { @steps(0, arcs[i].start) < @steps(0, arcs[j].start) }
    }
}

pub spec fn Arc.covers(self, position: Int) -> Bool {
  @cycle.steps(@start, position) <= @cycle.steps(@start, @end)
}

// Whether the arc's ends are in the same directions as these positions.
pub spec fn Arc.runs_between(self, start: Int, end: Int) -> Bool {
  @cycle.steps(@start, start) == 0 and @cycle.steps(@end, end) == 0
}
