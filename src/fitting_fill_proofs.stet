// Why filling finds the fullest class. None of this runs.
part of fitting

spec fn is_within_room(holds: [Hold], extras: [Int]) -> Bool {
  extras.size == holds.size and every at, hold in holds { 0 <= extras[at] <= hold.room() }
}

spec fn has_total(needed: [Int?], total: Int) -> Bool {
  0 <= total < needed.size and needed[total] is not none
}

// Only a total of 0 needs no holds, and the last hold that any other needs can stretch.
spec fn counts_are_sound(holds: [Hold], needed: [Int?]) -> Bool {
  every total, entry in needed {
    if entry is some(count) {
      (count == 0 and total == 0) or (1 <= count <= holds.size and holds[count - 1].room() > 0)
    }
  }
}

// Every total that the first `count` holds can gain is marked, as far as the list goes.
spec fn has_all_totals(holds: [Hold], count: Int, needed: [Int?]) -> Bool {
  every extras: [Int] {
    if is_within_room(holds, extras) and taken_by_first(holds, extras, count) < needed.size {
      has_total(needed, taken_by_first(holds, extras, count))
    }
  }
}

// Whether `total` is at most `extra` breaths of one hold beyond a total that's marked.
spec fn reaches(needed: [Int?], uses: Int, extra: Int, total: Int) -> Bool {
  decreases extra

  has_total(needed, total)
    or (extra > 0 and total >= uses and reaches(needed, uses, extra - 1, total - uses))
}

proof fn stretching_reaches(needed: [Int?], uses: Int, room: Int, from: Int, extra: Int) {
  require uses >= 1, 0 <= extra <= room, has_total(needed, from)
  claim reaches(needed, uses, room, from + uses * extra)

  if extra > 0 { stretching_reaches(needed, uses, room - 1, from, extra - 1) }
  prove reaches(needed, uses, room, from + uses * extra) by {
    unfold reaches(needed, uses, room, from + uses * extra) 1
  }
}

proof fn one_more_hold(holds: [Hold], at: Int, before: [Int?], after: [Int?]) {
  require 0 <= at < holds.size, after.size == before.size, has_all_totals(holds, at, before)
  require every total in 0..after.size {
    if reaches(before, holds[at].uses, holds[at].room(), total) { has_total(after, total) }
  }

  claim has_all_totals(holds, at + 1, after)

  prove every extras: [Int] {
    if is_within_room(holds, extras) and taken_by_first(holds, extras, at + 1) < after.size {
      has_total(after, taken_by_first(holds, extras, at + 1))
    }
  } by {
    spec from = taken_by_first(holds, extras, at)
    stretching_reaches(before, holds[at].uses, holds[at].room(), from, extras[at])
  }
}

spec fn gains_most(holds: [Hold], extras: [Int], spare: Int) -> Bool {
  every other: [Int] {
    if is_within_room(holds, other) and taken(holds, other) <= spare {
      taken(holds, other) <= taken(holds, extras)
    }
  }
}

proof fn best_in_any_order(
  holds: [Hold],
  breaths: [Int],
  order: [Int],
  sorted: [Hold],
  extras: [Int],
  budget: Int,
) {
  spec shortest = least_taken(holds)

  require order.size == holds.size, sorted.size == holds.size
  require is_permutation(order, range_list(0, holds.size))
  require every at, index in order { 0 <= index < holds.size and sorted[at] == holds[index] }
  require taken(holds, breaths) == shortest + taken(sorted, extras)
  require gains_most(sorted, extras, budget - shortest)

  claim is_fullest(holds, breaths, budget)

  prove every other: [Int] {
    if is_within_limits(holds, other) and taken(holds, other) <= budget {
      taken(holds, other) <= taken(holds, breaths)
    }
  } by {
    spec other_extras = order.map(index => other[index] - holds[index].limits.shortest)
    reordered(holds, other, order, sorted, other_extras)
  }
}
