// Fits a class whose parts should start at given times.
//
// The fullest total is settled first. Then each part in turn ends as near to the next one's time as
// still lets the later holds make up that total. Last, each part is fitted to its own length.
part of fitting

// The part that begins with this hold should start this many seconds into the class.
pub data Goal { first_hold: Size, seconds: Size }

// Returns each hold's breaths, for a class that has time for `budget` breaths of `breath` seconds.
pub fn fit_parts(holds: [Hold], budget: Size, goals: [Goal], breath: Int) -> List<Breaths> {
  proved require are_in_order(holds, goals) and breath >= 1
  claim is_within_limits(holds, result)
  claim is_fullest(holds, result, budget)
  claim if taken(holds, result) > budget { is_shortest(holds, result) }
  claim has_nearest_starts(holds, result, goals, breath)
  claim are_parts_in_proportion(holds, result, goals) and are_parts_equalized(holds, result, goals)

  spare = breaths_to_share(holds, budget)
  if goals.is_empty() or spare == 0 {
    whole = fit(holds, budget)
    prove if spare == 0 {
      has_nearest_starts(holds, whole, goals, breath)
        and are_parts_in_proportion(holds, whole, goals)
    } by {
      extremes_suit_any_goals(holds, whole, goals, breath)
    }

    return whole
  }

  ends = ends_of_parts(holds, spare, goals, breath)
  breaths = fit_to_ends(holds, goals, ends)
  proof nearest_ends_are_nearest_starts(holds, breaths, goals, ends, breath)
  breaths
}

// Returns how many breaths into the class each part ends. The first is the one before any goal,
// and may have no holds.
fn ends_of_parts(holds: [Hold], spare: Size, goals: [Goal], breath: Int) -> List<Int> {
  proved require are_in_order(holds, goals) and breath >= 1
  claim result.size == goals.size + 1 and result[goals.size] <= least_taken(holds) + spare
  claim every other: [Int] {
    if is_within_limits(holds, other) and taken(holds, other) <= least_taken(holds) + spare {
      taken(holds, other) <= result[goals.size]
    }
  }

  claim every at in 0..goals.size {
    is_nearest_end(holds, goals, result[goals.size], result[..at], result[at], breath)
  }

  // Counting from the last hold, this one list says what the holds after any part can gain.
  needed = holds_needed(holds.reversed(), spare)
  var left = needed.find_last_where(count => count is not none) else panic("0 is always a total")

  // There are only breaths to spare if the shortest class is within the budget, so it fits an Int.
  total = Int(shortest_total(holds)) + left
  prove every other: [Int] {
    if is_within_limits(holds, other) and taken(holds, other) <= least_taken(holds) + spare {
      taken(holds, other) <= total
    }
  } by {
    later_gain_is_marked(holds, other, 0, needed)
  }

  var ends = List<Int>(), first = 0, end = 0
  for at, goal in goals {
    invariant ends.size == at and first == border(holds, goals, at) and end == (ends.last() else 0)
    invariant 0 <= left <= spare and total == end + least_taken(holds[first..]) + left
    invariant every done in 0..at {
      is_nearest_end(holds, goals, total, ends[..done], ends[done], breath)
    }

    own = holds[first..goal.first_hold]
    earliest = end + Int(shortest_total(own))
    later = holds.size - goal.first_hold
    gain = nearest_gain(own, left, needed, later, goal.seconds - earliest * breath, breath)
    prove least_taken(holds[first..]) == least_taken(own) + least_taken(holds[goal.first_hold..])
    proof nearest_gain_is_nearest_end(
      holds, goals, ends, needed, total, left, earliest, gain, breath,
    )
    left -= gain
    first = goal.first_hold
    end = earliest + gain
    ends.push(end)
  }

  ends.push(total)
  ends
}

// Returns the breaths for a part to gain that come nearest to taking `seconds`, or the fewer of two
// that are equally near. The rest of `left` has to need no more than the `later` holds.
fn nearest_gain(
  holds: [Hold],
  left: Size,
  needed: [Int?],
  later: Int,
  seconds: Int,
  breath: Int,
) -> Int {
  proved require breath >= 1
  claim 0 <= result <= left and is_nearest_gain(holds, left, needed, later, seconds, breath, result)

  gains = holds_needed(holds, Size(min(total_room(holds), left)))
  var best: Int? = none
  for gain, own in gains {
    invariant if best is some(found) { 0 <= found < gain }
    invariant every tried in 0..gain {
      if has_total(gains, tried) and needs_at_most(needed, left - tried, later) {
        best is some(found) and is_as_near(found * breath, tried * breath, seconds)
      }
    }

    if own is not none and needed[left - gain] is some(count) and count <= later {
      if best is some(fewer)
          and (fewer * breath - seconds).abs() <= (gain * breath - seconds).abs() {
        continue
      }

      best = gain
    }
  }

  prove every other: [Int] {
    spec gained = taken(holds, other) - least_taken(holds)
    if is_within_limits(holds, other) and gained <= left { has_total(gains, gained) }
  } by {
    if is_within_limits(holds, other) { gained_by_extras(holds, other) }
  }

  best else panic("this part and the later ones can gain what's left")
}

fn fit_to_ends(holds: [Hold], goals: [Goal], ends: [Int]) -> List<Breaths> {
  proved require are_in_order(holds, goals) and ends.size == goals.size + 1
  claim is_within_limits(holds, result) and has_ends(holds, result, goals, ends)
  claim are_parts_in_proportion(holds, result, goals) and are_parts_equalized(holds, result, goals)

  var breaths = List<Breaths>(), start = 0
  for at, end in ends {
    // Each part so far ends where it was meant to, and is in proportion.
    invariant breaths.size == border(holds, goals, at) and start == (ends.get(at - 1) else 0)
    invariant is_within_limits(holds[..breaths.size], breaths)
      and has_ends(holds, breaths, goals, ends[..at])

    // Fitting a later part leaves the earlier ones equalized.
    invariant every done in 0..at {
      is_part_equalized(holds, breaths, border(holds, goals, done), border(holds, goals, done + 1))
    }

    // It leaves them in proportion too.
    invariant every done in 0..at {
      is_part_in_proportion(
        holds,
        breaths,
        border(holds, goals, done),
        border(holds, goals, done + 1),
      )
    }

    own = holds[breaths.size..(goals.get(at)?.first_hold else holds.size)]
    fitted = fit(own, end - start)
    if total_of(own, fitted) != end - start { panic("a part can make the total that it was given") }
    proof one_more_part(holds, goals, ends, at, breaths, fitted)
    breaths.append(fitted)
    start = end
  }

  breaths
}
