// Why each part starts as near to its time as it can. None of this runs.
part of fitting

pub spec fn are_in_order(holds: [Hold], goals: [Goal]) -> Bool {
  every at, goal in goals {
    goal.first_hold <= holds.size
      and every before in 0..at { goals[before].first_hold <= goal.first_hold }
  }
}

// How many holds come before a part. Part 0 is the one before any goal.
pub spec fn border(holds: [Hold], goals: [Goal], at: Int) -> Int {
  if at <= 0 { 0 } else if at <= goals.size { goals[at - 1].first_hold } else { holds.size }
}

// `start` is nearer to `wanted` than `other` is, or else as near and no later.
pub spec fn is_as_near(start: Int, other: Int, wanted: Int) -> Bool {
  miss = max(start - wanted, wanted - start)
  other_miss = max(other - wanted, wanted - other)
  miss < other_miss or (miss == other_miss and start <= other)
}

// `ends` has the starts that a choice gives the goals, and then its total.
pub spec fn has_ends(holds: [Hold], breaths: [Int], goals: [Goal], ends: [Int]) -> Bool {
  every at, end in ends {
    taken_by_first(holds, breaths, border(holds, goals, at + 1)) == end
  }
}

// Of the choices with this total and these earlier ends, none starts the next part nearer.
spec fn is_nearest_end(
  holds: [Hold],
  goals: [Goal],
  total: Int,
  earlier: [Int],
  end: Int,
  breath: Int,
) -> Bool {
  goals.get(earlier.size) is some(goal) and every other: [Int] {
    if is_within_limits(holds, other)
        and taken(holds, other) == total
        and has_ends(holds, other, goals, earlier) {
      is_as_near(end * breath, taken_by_first(holds, other, goal.first_hold) * breath, goal.seconds)
    }
  }
}

// Wherever `other` starts all the earlier parts at the same times, it starts the next no nearer.
pub spec fn starts_as_near(
  holds: [Hold],
  breaths: [Int],
  other: [Int],
  goals: [Goal],
  breath: Int,
) -> Bool {
  every at, goal in goals {
    if every before in 0..at {
      taken_by_first(holds, other, goals[before].first_hold)
        == taken_by_first(holds, breaths, goals[before].first_hold)
    } {
      is_as_near(
        taken_by_first(holds, breaths, goal.first_hold) * breath,
        taken_by_first(holds, other, goal.first_hold) * breath,
        goal.seconds,
      )
    }
  }
}

pub spec fn has_nearest_starts(holds: [Hold], breaths: [Int], goals: [Goal], breath: Int) -> Bool {
  every other: [Int] {
    if is_within_limits(holds, other) and taken(holds, other) == taken(holds, breaths) {
      starts_as_near(holds, breaths, other, goals, breath)
    }
  }
}

pub spec fn is_part_in_proportion(holds: [Hold], breaths: [Int], from: Int, to: Int) -> Bool {
  0 <= from <= to <= holds.size
    and to <= breaths.size
    and is_in_proportion(holds[from..to], breaths[from..to])
}

pub spec fn are_parts_in_proportion(holds: [Hold], breaths: [Int], goals: [Goal]) -> Bool {
  every at in 0..goals.size + 1 {
    is_part_in_proportion(holds, breaths, border(holds, goals, at), border(holds, goals, at + 1))
  }
}

pub spec fn is_part_equalized(holds: [Hold], breaths: [Int], from: Int, to: Int) -> Bool {
  0 <= from <= to <= holds.size
    and to <= breaths.size
    and are_like_holds_equalized(holds[from..to], breaths[from..to])
}

pub spec fn are_parts_equalized(holds: [Hold], breaths: [Int], goals: [Goal]) -> Bool {
  every at in 0..goals.size + 1 {
    is_part_equalized(holds, breaths, border(holds, goals, at), border(holds, goals, at + 1))
  }
}

pub proof fn taken_by_part(holds: [Hold], breaths: [Int], from: Int, to: Int) {
  require 0 <= from <= to <= holds.size, to <= breaths.size
  claim taken_by_first(holds, breaths, to)
    == taken_by_first(holds, breaths, from) + taken(holds[from..to], breaths[from..to])

  shifted(holds, breaths, holds[from..to], breaths[from..to], from, to - from)
}

proof fn shifted(
  holds: [Hold],
  breaths: [Int],
  own: [Hold],
  own_breaths: [Int],
  from: Int,
  count: Int,
) {
  require from >= 0, count >= 0
  require every at in 0..count {
    taken_by(own, own_breaths, at) == taken_by(holds, breaths, from + at)
  }

  claim taken_by_first(holds, breaths, from + count)
    == taken_by_first(holds, breaths, from) + taken_by_first(own, own_breaths, count)
  decreases count

  if count > 0 { shifted(holds, breaths, own, own_breaths, from, count - 1) }
}

// Every total that the first `count` holds can gain is marked as needing no more than those.
spec fn has_counts_up_to(holds: [Hold], count: Int, needed: [Int?]) -> Bool {
  every extras: [Int] {
    if is_within_room(holds, extras) and taken_by_first(holds, extras, count) < needed.size {
      needs_at_most(needed, taken_by_first(holds, extras, count), count)
    }
  }
}

spec fn needs_at_most(needed: [Int?], total: Int, most: Int) -> Bool {
  0 <= total < needed.size and needed[total] is some(count) and count <= most
}

spec fn extras_of(holds: [Hold], breaths: [Int]) -> [Int] {
  range_list(0, holds.size)
    .map(at => (breaths.get(at) else 0) - (holds.get(at)?.limits.shortest else 1))
}

proof fn gained_by_extras(holds: [Hold], breaths: [Int]) {
  require is_within_limits(holds, breaths)
  claim is_within_room(holds, extras_of(holds, breaths))
  claim taken(holds, extras_of(holds, breaths)) == taken(holds, breaths) - least_taken(holds)
  claim least_taken(holds) <= taken(holds, breaths) <= most_taken(holds)

  reordered(holds, breaths, range_list(0, holds.size), holds, extras_of(holds, breaths))
  between_extremes(holds, breaths)
}

proof fn taken_backward(holds: [Hold], extras: [Int], count: Int) {
  require extras.size == holds.size, 0 <= count <= holds.size
  claim taken_by_first(holds.reversed(), extras.reversed(), count)
    == taken(holds, extras) - taken_by_first(holds, extras, holds.size - count)
  decreases count

  if count > 0 {
    taken_backward(holds, extras, count - 1)
    prove taken_by(holds.reversed(), extras.reversed(), count - 1)
      == taken_by(holds, extras, holds.size - count)
  }
}

// Whatever a choice gains in the holds from `from` on is marked as needing only those.
proof fn later_gain_is_marked(holds: [Hold], breaths: [Int], from: Int, needed: [Int?]) {
  require 0 <= from <= holds.size, is_within_limits(holds, breaths)
  require has_counts_up_to(holds.reversed(), holds.size - from, needed)

  spec gain =
    taken(holds, breaths) - taken_by_first(holds, breaths, from) - least_taken(holds[from..])
  claim gain >= 0 and if gain < needed.size { needs_at_most(needed, gain, holds.size - from) }

  spec extras = extras_of(holds, breaths)
  taken_by_part(holds, breaths, from, holds.size)
  taken_by_part(holds, extras, from, holds.size)
  gained_by_extras(holds[from..], breaths[from..])
  taken_backward(holds, extras, holds.size - from)
  prove is_within_room(holds.reversed(), extras.reversed())
}

// No gain that the part can make, and that leaves the later holds one that they can, is nearer.
spec fn is_nearest_gain(
  holds: [Hold],
  left: Int,
  needed: [Int?],
  later: Int,
  seconds: Int,
  breath: Int,
  gain: Int,
) -> Bool {
  every other: [Int] {
    spec gained = taken(holds, other) - least_taken(holds)
    if is_within_limits(holds, other) and needs_at_most(needed, left - gained, later) {
      is_as_near(gain * breath, gained * breath, seconds)
    }
  }
}

proof fn nearest_gain_is_nearest_end(
  holds: [Hold],
  goals: [Goal],
  ends: [Int],
  needed: [Int?],
  total: Int,
  left: Int,
  earliest: Int,
  gain: Int,
  breath: Int,
) {
  require are_in_order(holds, goals), ends.size < goals.size, left < needed.size

  spec from = border(holds, goals, ends.size)
  spec to = goals[ends.size].first_hold
  spec seconds = goals[ends.size].seconds

  require earliest == (ends.last() else 0) + least_taken(holds[from..to])
  require total == earliest + left + least_taken(holds[to..])
  require has_counts_up_to(holds.reversed(), holds.size - to, needed)
  require is_nearest_gain(
    holds[from..to],
    left,
    needed,
    holds.size - to,
    seconds - earliest * breath,
    breath,
    gain,
  )

  claim is_nearest_end(holds, goals, total, ends, earliest + gain, breath)

  prove every other: [Int] {
    if is_within_limits(holds, other)
        and taken(holds, other) == total
        and has_ends(holds, other, goals, ends) {
      is_as_near((earliest + gain) * breath, taken_by_first(holds, other, to) * breath, seconds)
    }
  } by {
    taken_by_part(holds, other, from, to)
    later_gain_is_marked(holds, other, to, needed)
    between_extremes(holds[from..to], other[from..to])
  }
}

// When every hold is at the same one of its limits, no other choice has that total.
proof fn extremes_suit_any_goals(holds: [Hold], breaths: [Int], goals: [Goal], breath: Int) {
  require are_in_order(holds, goals), is_shortest(holds, breaths) or is_longest(holds, breaths)
  claim has_nearest_starts(holds, breaths, goals, breath)
    and are_parts_in_proportion(holds, breaths, goals)

  prove every at in 0..goals.size + 1 {
    is_part_in_proportion(holds, breaths, border(holds, goals, at), border(holds, goals, at + 1))
  } by {
    spec from = border(holds, goals, at)
    spec to = border(holds, goals, at + 1)
    extremes_are_in_proportion(holds[from..to], breaths[from..to])
  }

  prove every other: [Int] {
    if is_within_limits(holds, other) and taken(holds, other) == taken(holds, breaths) {
      other == breaths
    }
  } by {
    extreme_is_alone(holds, breaths, other, holds.size)
  }
}

proof fn extreme_is_alone(holds: [Hold], breaths: [Int], other: [Int], count: Int) {
  require 0 <= count <= holds.size, is_within_limits(holds, other)
  require is_shortest(holds, breaths) or is_longest(holds, breaths)

  spec more = taken_by_first(holds, other, count) - taken_by_first(holds, breaths, count)
  claim if is_shortest(holds, breaths) { more >= 0 } else { more <= 0 }
  claim if more == 0 {
    every at in 0..count { other[at] == breaths[at] }
  }

  decreases count

  if count > 0 { extreme_is_alone(holds, breaths, other, count - 1) }
}

proof fn one_more_part(
  holds: [Hold],
  goals: [Goal],
  ends: [Int],
  at: Int,
  breaths: [Int],
  fitted: [Int],
) {
  require are_in_order(holds, goals), ends.size == goals.size + 1, 0 <= at < ends.size
  require breaths.size == border(holds, goals, at), has_ends(holds, breaths, goals, ends[..at])

  spec own = holds[breaths.size..border(holds, goals, at + 1)]

  require fitted.size == own.size, taken(own, fitted) == ends[at] - (ends.get(at - 1) else 0)
  require is_in_proportion(own, fitted)
  require every done in 0..at {
    is_part_in_proportion(
      holds,
      breaths,
      border(holds, goals, done),
      border(holds, goals, done + 1),
    )
  }

  spec after = breaths + fitted
  claim has_ends(holds, after, goals, ends[..at + 1])
  claim every done in 0..at + 1 {
    is_part_in_proportion(holds, after, border(holds, goals, done), border(holds, goals, done + 1))
  }

  prove every count in 0..breaths.size + 1 {
    taken_by_first(holds, after, count) == taken_by_first(holds, breaths, count)
  }

  taken_by_part(holds, after, breaths.size, after.size)
}

proof fn nearest_ends_are_nearest_starts(
  holds: [Hold],
  breaths: [Int],
  goals: [Goal],
  ends: [Int],
  breath: Int,
) {
  require ends.size == goals.size + 1, has_ends(holds, breaths, goals, ends)
  require every at in 0..goals.size {
    is_nearest_end(holds, goals, ends[goals.size], ends[..at], ends[at], breath)
  }

  claim taken(holds, breaths) == ends[goals.size]
  claim has_nearest_starts(holds, breaths, goals, breath)
}
