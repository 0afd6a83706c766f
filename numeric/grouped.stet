// Groups with a value at each of their marks, for the tests that shuffle observations among groups.
//
// These sums aren't exact, as those in exact_sums.stet are. A comparison takes many passes over its
// groups, which may be many and small, and exact sums would make that much slower.
import math
import ../exact/ring { Point }
import ../exact/tally { Tally }

pub data Member<T: Plain> { value: T, weight: Int }

// The size is the members' total weight.
pub data Group<T: Plain> { members: List<Member<T>>, size: Int }

pub fn group_of<T: Plain>(tally: Tally, value_at: fn(Point) -> T) -> Group<T> {
  members = tally.marks.map(mark => Member { value: value_at(mark.point), weight: mark.weight })
  Group { members, size: tally.total }
}

pub fn Group.map<T: Plain, U: Plain>(self, f: fn(T) -> U) -> Group<U> {
  members = @members.map(member => Member { value: f(member.value), weight: member.weight })
  Group { members, size: @size }
}

pub fn Group.sum(self, f: fn(T) -> F64) -> F64 {
  math.sum_of(@members, member => F64(member.weight) * f(member.value))
}

// It's a float, since it may not fit in an Int.
pub fn pooled_size<T: Plain>(groups: [Group<T>]) -> F64 {
  math.sum_of(groups, group => F64(group.size))
}

pub fn pooled_mean<T: Plain>(groups: [Group<T>], f: fn(T) -> F64) -> F64 {
  math.sum_of(groups, group => group.sum(f)) / pooled_size(groups)
}

// The same, with each group's values measured from an origin of its own.
pub fn pooled_mean_from(groups: [Group<F64>], origins: [F64], f: fn(F64) -> F64) -> F64 {
  math.sum_of_pairs(groups, origins, (group, origin) => group.sum(value => f(value - origin)))
    / pooled_size(groups)
}
