// Picks one of a tally's medians, in a way that doesn't depend on where the ring's numbering
// starts. It takes one sweep, so it's several times faster than finding all of them.
import ./ring { Point }
import ./tally { Tally }

// What a mark sees: its total distance to all the weight, its own weight, and the steps to the
// next.
type View = (i128, Int, Int)

// A median that has weight. Rotating the tally leaves the marks at the same distances from it.
pub fn of(tally: Tally) -> Point { tally.marks[least_rotation(views_of(tally))].point }

fn views_of(tally: Tally) -> List<View> {
  (size, marks) = (tally.size, tally.marks)
  var views = List<View>()

  // Each mark is placed within one lap ahead of the present one. Those before index `far` are
  // nearer going forward, and the rest going back. A moment is a weight times its place.
  var far = 0, near_weight = 0, near_moment: i128 = 0
  var far_moment: i128 = marks.sum(mark => i128(mark.weight) * mark.point)
  for index, mark in marks {
    (here, lap_ahead) = (i128(mark.point), i128(mark.point) + size)
    while far < index + marks.size {
      other = marks[wrapped(far, marks.size)]
      place = if far < marks.size { i128(other.point) } else { i128(other.point) + size }
      if place - here > size / 2 { break }
      near_weight += other.weight
      near_moment += place * other.weight
      far_moment -= place * other.weight
      far += 1
    }

    forward = near_moment - here * near_weight
    back = lap_ahead * (tally.total - near_weight) - far_moment
    next = marks[wrapped(index + 1, marks.size)]
    views.push((forward + back, mark.weight, ring.steps_forward(size, mark.point, next.point)))

    near_weight -= mark.weight
    near_moment -= here * mark.weight
    far_moment += lap_ahead * mark.weight
  }

  views
}

// The index from which the views round the ring come first in dictionary order, so its distance is
// least. Two indexes tie only if the tally looks the same from both.
fn least_rotation(views: [View]) -> Int {
  var best = 0, rival = 1, matched = 0
  while rival < views.size and matched < views.size {
    ours = views[wrapped(best + matched, views.size)]
    theirs = views[wrapped(rival + matched, views.size)]
    if ours == theirs {
      matched += 1
      continue
    }

    // The indexes that matched on the losing side would lose in the same way, so they're skipped.
    if ours < theirs {
      rival += matched + 1
    } else {
      best = max(best + matched + 1, rival)
      rival = best + 1
    }

    matched = 0
  }

  best
}

// For an index in the first or second lap.
fn wrapped(index: Int, count: Int) -> Int {
  if index < count { index } else { index - count }
}
