// Why equalizing the holds that are alike spoils nothing else. None of this runs.
part of fitting

spec fn places_of(holds: [Hold], hold: Hold) -> [Int] {
  claim are_places_in(result, holds.size)
  claim every at, other in holds { result.has(at) == (other == hold) }

  last = holds.last() else return []
  earlier = places_of(holds[..holds.size - 1], hold)
  if last == hold { earlier + [holds.size - 1] } else { earlier }
}

spec fn are_places_in(places: [Int], size: Int) -> Bool {
  places.all_distinct(at => at) and every at in places { 0 <= at < size }
}

spec fn sum_at(places: [Int], breaths: [Int]) -> Int { places.sum(at => breaths.get(at) else 0) }

spec fn differs_only_at(places: [Int], before: [Int], after: [Int]) -> Bool {
  after.size == before.size and every at, count in after { places.has(at) or count == before[at] }
}

// Whether `count` is less than a breath from the average at these places.
spec fn is_near_average(count: Int, places: [Int], breaths: [Int]) -> Bool {
  (count - 1) * places.size < sum_at(places, breaths) < (count + 1) * places.size
}

spec fn are_averaged(holds: [Hold], before: [Int], after: [Int]) -> Bool {
  before.size == holds.size
    and after.size == holds.size
    and every at, hold in holds { is_near_average(after[at], places_of(holds, hold), before) }
}

proof fn one_more_share(low: Int, high: Int, left: Int, sharing: Int, count: Int) {
  require sharing >= 1, low <= high <= low + 1, low * sharing <= left <= high * sharing
  require (count - 1) * sharing < left < (count + 1) * sharing
  claim low <= count <= high and low * (sharing - 1) <= left - count <= high * (sharing - 1)
}

proof fn like_holds_changed(holds: [Hold], before: [Int], after: [Int], places: [Int], uses: Int) {
  require before.size == holds.size, are_places_in(places, holds.size)
  require differs_only_at(places, before, after), every at in places { holds[at].uses == uses }
  claim taken(holds, after) - taken(holds, before)
    == uses * (sum_at(places, after) - sum_at(places, before))
  decreases places.size

  if places.last() is some(last) {
    spec earlier = places[..places.size - 1]
    spec between = before.with_item_at(last, after[last])
    one_changed(holds, before, last, after[last])
    prove sum_at(earlier, between) == sum_at(earlier, before)
    like_holds_changed(holds, between, after, earlier, uses)
  } else {
    prove after == before
  }
}

proof fn average_is_between(count: Int, places: [Int], breaths: [Int]) {
  require is_near_average(count, places, breaths)
  claim any at in places { (breaths.get(at) else 0) <= count }
  claim any at in places { (breaths.get(at) else 0) >= count }
}

// Each hold ends up between two like it, so it's within any bounds that they both kept.
proof fn equalizing_loses_nothing(holds: [Hold], before: [Int], after: [Int]) {
  require are_averaged(holds, before, after), taken(holds, after) == taken(holds, before)
  require is_within_limits(holds, before)
  claim is_within_limits(holds, after) and are_like_holds_equalized(holds, after)
  claim if is_in_proportion(holds, before) { is_in_proportion(holds, after) }

  prove every at in 0..holds.size {
    (any low in 0..holds.size { holds[low] == holds[at] and before[low] <= after[at] })
      and (any high in 0..holds.size { holds[high] == holds[at] and after[at] <= before[high] })
  } by {
    average_is_between(after[at], places_of(holds, holds[at]), before)
  }

  spec total = taken(holds, before)
  prove every distance: Breaths {
    if are_near_shares(holds, before, total, distance) {
      are_near_shares(holds, after, total, distance)
    }
  }
}
