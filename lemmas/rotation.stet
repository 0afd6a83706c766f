// Rotation keeps distances, so it keeps each arc's weight, and so it keeps the shortest arcs.
part of circular

proof fn rotation_reverses(cycle: Cycle, before: [(Int, Int)], after: [(Int, Int)], turn: Int) {
  require is_rotation(cycle, before, after, turn)
  claim is_rotation(cycle, after, before, -turn)
}

// A turned position, wrapped so that it fits in an Int.
spec fn Cycle.turned(self, position: Int, turn: Int) -> Int { (position + turn).floor_mod(@length) }

proof fn rotation_keeps_steps(
  cycle: Cycle,
  turn: Int,
  from: Int,
  to: Int,
  new_from: Int,
  new_to: Int,
) {
  require cycle.steps(from + turn, new_from) == 0 and cycle.steps(to + turn, new_to) == 0
  claim cycle.steps(new_from, new_to) == cycle.steps(from, to)

  steps_are_gaps(cycle, from + turn, new_from)
  steps_are_gaps(cycle, to + turn, new_to)
  steps_are_gaps(cycle, from + turn, to + turn)
}

proof fn rotation_keeps_arc(
  cycle: Cycle,
  before: [(Int, Int)],
  after: [(Int, Int)],
  turn: Int,
  start: Int,
  end: Int,
) {
  require is_rotation(cycle, before, after, turn)

  spec new_start = cycle.turned(start, turn)
  spec new_end = cycle.turned(end, turn)
  claim cycle.steps(new_start, new_end) == cycle.steps(start, end)
  claim cycle.weight_between(after, new_start, new_end) == cycle.weight_between(before, start, end)

  rotation_keeps_steps(cycle, turn, start, end, new_start, new_end)
  if before.size > 0 {
    last = before.size - 1
    rotation_keeps_arc(cycle, before[..last], after[..last], turn, start, end)
    rotation_keeps_steps(cycle, turn, start, before[last].0, new_start, after[last].0)
  }
}

spec fn Sample.is_made_from(self, observations: [(Int, Int)]) -> Bool {
  @tally.total == total_of(observations) and every start: Int {
    every end: Int {
      @weight_between(start, end) == @cycle.weight_between(observations, start, end)
    }
  }
}

proof fn rotated_arc_is_found(
  first: Sample,
  second: Sample,
  before: [(Int, Int)],
  after: [(Int, Int)],
  turn: Int,
  share: Share,
  found: [Arc],
  arc: Arc,
) {
  spec cycle = first.cycle

  require second.cycle == cycle and is_rotation(cycle, before, after, turn)
  require first.is_made_from(before) and second.is_made_from(after)
  require first.is_shortest_arc(share, arc.start, arc.end)
  require every each in found { each.cycle == cycle }
  require every start: Int {
    every end: Int {
      if second.is_shortest_arc(share, start, end) {
        any each in found { each.runs_between(start, end) }
      }
    }
  }

  claim any turned in found { turned.runs_between(arc.start + turn, arc.end + turn) }

  new_start = cycle.turned(arc.start, turn)
  new_end = cycle.turned(arc.end, turn)
  prove total_of(before) == total_of(after)
  rotation_keeps_arc(cycle, before, after, turn, arc.start, arc.end)
  rotation_reverses(cycle, before, after, turn)
  prove second.holds_share(share, new_start, new_end)
  prove every from: Int {
    every to: Int {
      if second.holds_share(share, from, to) {
        cycle.steps(from, to) >= cycle.steps(new_start, new_end)
      }
    }
  } by {
    rotation_keeps_arc(cycle, after, before, -turn, from, to)
    prove first.holds_share(share, cycle.turned(from, -turn), cycle.turned(to, -turn))
  }

  if found.first_where(each => each.runs_between(new_start, new_end)) is some(turned) {
    wrapping_is_unseen(cycle, turned.start, arc.start, turn)
    wrapping_is_unseen(cycle, turned.end, arc.end, turn)
  }
}

proof fn wrapping_is_unseen(cycle: Cycle, from: Int, position: Int, turn: Int) {
  claim cycle.steps(from, cycle.turned(position, turn)) == cycle.steps(from, position + turn)

  rotation_keeps_steps(cycle, 0, from, position + turn, from, cycle.turned(position, turn))
}
