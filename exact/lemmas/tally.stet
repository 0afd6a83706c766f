part of tally

pub spec fn weight_below(marks: [Mark], point: Int) -> Int {
  claim 0 <= result <= weight_of(marks)

  marks.sum(mark => if mark.point < point { mark.weight } else { 0 })
}

pub proof fn full_ring_has_each_point(tally: Tally, point: Int) {
  require tally.marks.size == tally.size and 0 <= point < tally.size
  claim tally.marks[point].point == point

  marks_are_apart(tally, 0, point)
  marks_are_apart(tally, point, tally.size - 1)
}

pub proof fn marks_are_apart(tally: Tally, first: Int, last: Int) {
  require 0 <= first <= last < tally.marks.size
  claim tally.marks[last].point - tally.marks[first].point >= last - first

  if first < last { marks_are_apart(tally, first, last - 1) }
}
