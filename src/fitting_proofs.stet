// Lemmas about totals, which all of fitting's proofs use. None of this runs.
part of fitting

// Changing one hold changes the total by that much for each use.
proof fn one_changed(holds: [Hold], breaths: [Int], at: Int, now: Int) {
  require 0 <= at < holds.size, breaths.size == holds.size

  spec after = breaths[..at] + [now] + breaths[at + 1..]
  claim taken(holds, after) == taken(holds, breaths) + holds[at].uses * (now - breaths[at])
}

pub proof fn taken_is_sum(holds: [Hold], breaths: [Int], term: fn(Hold) -> Int) {
  require every at, hold in holds { taken_by(holds, breaths, at) == term(hold) }
  claim taken(holds, breaths) == holds.sum(term)
}

proof fn sum_by_index<T: Exact>(items: [T], term: fn(T) -> Int, term_at: fn(Int) -> Int) {
  require every at, item in items { term_at(at) == term(item) }
  claim range_list(0, items.size).sum(term_at) == items.sum(term)

  if items.size > 0 { sum_by_index(items[..items.size - 1], term, term_at) }
}

proof fn between_extremes(holds: [Hold], breaths: [Int]) {
  require is_within_limits(holds, breaths)
  claim least_taken(holds) <= taken(holds, breaths)
  claim taken(holds, breaths) <= most_taken(holds)

  spec lows = holds.map(hold => hold.limits.shortest)
  spec highs = holds.map(hold => hold.limits.longest)
  taken_is_sum(holds, lows, hold => hold.uses * hold.limits.shortest)
  taken_is_sum(holds, highs, hold => hold.uses * hold.limits.longest)
  sum_le(
    range_list(0, holds.size),
    at => taken_by(holds, lows, at),
    at => taken_by(holds, breaths, at),
  )
  sum_le(
    range_list(0, holds.size),
    at => taken_by(holds, breaths, at),
    at => taken_by(holds, highs, at),
  )
}

// Sorting the holds, and counting from their shortest, only shifts the total.
proof fn reordered(holds: [Hold], breaths: [Int], order: [Int], sorted: [Hold], extras: [Int]) {
  require breaths.size == holds.size, order.size == holds.size
  require sorted.size == holds.size, extras.size == holds.size
  require is_permutation(order, range_list(0, holds.size))
  require every at, index in order {
    0 <= index < holds.size
      and sorted[at] == holds[index]
      and breaths[index] == holds[index].limits.shortest + extras[at]
  }

  claim taken(holds, breaths) == least_taken(holds) + taken(sorted, extras)

  spec lows = holds.map(hold => hold.limits.shortest)
  taken_is_sum(holds, lows, hold => hold.uses * hold.limits.shortest)
  permutation_sum(
    order,
    range_list(0, holds.size),
    at => taken_by(holds, breaths, at) - taken_by(holds, lows, at),
  )
  sum_by_index(
    order,
    at => taken_by(holds, breaths, at) - taken_by(holds, lows, at),
    at => taken_by(sorted, extras, at),
  )
}
