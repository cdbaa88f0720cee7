// Makes the class as full as it can be.
//
// A hold that's done on both sides or in several rounds grows by that many breaths at a time, so
// just sharing out the spare breaths could miss an exact fit. Instead this works out which totals
// the holds can make, and then shares out the best of them.
part of fitting

// Returns one of the fullest choices.
fn fill(holds: [Hold], budget: Size) -> List<Breaths> {
  claim is_within_limits(holds, result)
  claim is_fullest(holds, result, budget)
  claim if taken(holds, result) > budget { is_shortest(holds, result) }
  claim if budget <= least_taken(holds) {
    is_shortest(holds, result)
  } else if most_taken(holds) <= budget {
    is_longest(holds, result)
  }

  shortest = shortest_total(holds)
  longest = longest_total(holds)
  prove every other: [Int] {
    if is_within_limits(holds, other) { shortest <= taken(holds, other) <= longest }
  } by {
    between_extremes(holds, other)
  }

  proof taken_is_sum(
    holds,
    holds.map(hold => hold.limits.longest),
    hold => hold.uses * hold.limits.longest,
  )
  if shortest >= budget { return holds.map(hold => hold.limits.shortest) }
  if longest <= budget { return holds.map(hold => hold.limits.longest) }

  // The most used holds are settled first, which leaves the finer ones to make up the difference.
  order = List.filled_by(holds.size, index => index).sorted_by(index => holds[index].uses)
  sorted = order.map(index => holds[index])
  extras = share_out(sorted, Size(budget - shortest))
  prove order.all_distinct(index => index)
  var breaths = holds.map(hold => hold.limits.shortest)
  for at, index in order {
    invariant every done in 0..at {
      breaths[order[done]] == sorted[done].limits.shortest + extras[done]
    }

    breaths[index] = holds[index].limits.shortest + extras[at]
  }

  proof reordered(holds, breaths, order, sorted, extras)
  prove is_fullest(holds, breaths, budget) by {
    best_in_any_order(holds, breaths, order, sorted, extras, budget)
  }

  breaths
}

// Returns the breaths to add to each hold, which take up as much of `spare` as they can. It settles
// the last hold first. Each gets as near to its share of what's left, in proportion to its room, as
// still lets the holds before it make up the rest exactly.
fn share_out(holds: [Hold], spare: Size) -> List<Int> {
  claim is_within_room(holds, result) and taken(holds, result) <= spare
  claim gains_most(holds, result, spare)

  needed = holds_needed(holds, spare)
  var left = needed.find_last_where(count => count is not none) else panic("0 is always a total")
  var room_left = total_room(holds)
  var extras = List.filled(holds.size, 0)
  spec best = left
  for at, hold in reverse holds {
    // The holds that aren't settled yet can always gain exactly what's left.
    invariant is_within_room(holds, extras) and every before in 0..at { extras[before] == 0 }
    invariant 0 <= left <= spare and needed[left] is some(count) and count <= at
    invariant taken(holds, extras) + left == best

    if hold.room() == 0 { continue }
    share = Int((i128(left) * hold.room() + room_left / 2) / room_left)
    extra = List
        .filled_by(min(hold.room(), left / hold.uses) + 1, choice => choice)
        .filter(choice => needed[left - choice * hold.uses] is some(count) and count <= at)
        .min_by(choice => (choice - share).abs())
      else panic("the holds so far can make what's left")
    proof one_changed(holds, extras, at, extra)
    extras[at] = extra
    left -= extra * hold.uses
    room_left -= i128(hold.uses) * hold.room()
  }

  extras
}

// For each total from 0 to `spare`, returns how many holds from the start of the list are needed to
// gain exactly that many breaths, or none if they can't.
fn holds_needed(holds: [Hold], spare: Size) -> List<Int?> {
  claim result.size == spare + 1 and counts_are_sound(holds, result)
  claim every extras: [Int] {
    if is_within_room(holds, extras) and taken(holds, extras) <= spare {
      has_total(result, taken(holds, extras))
    }
  }

  claim every count in 0..holds.size + 1 { has_counts_up_to(holds, count, result) }

  var needed: List<Int?> = List.filled(spare + 1, none)
  needed[0] = 0
  for at, hold in holds {
    // Every total that the holds so far can gain has been found.
    invariant has_all_totals(holds, at, needed)
    invariant every entry in needed { (entry else 0) <= at }

    spec before = needed
    if hold.room() > 0 { add_totals(edit needed, hold, at + 1) }
    proof one_more_hold(holds, at, before, needed)
  }

  needed
}

// Marks with `count` each new total that stretching this hold can make.
fn add_totals(edit needed: List<Int?>, hold: Hold, count: Int) {
  claim needed.size == old needed.size
  claim every total, now in needed {
    now == (old needed)[total] or ((old needed)[total] is none and now == count)
  }

  claim every total in 0..needed.size {
    if reaches(old needed, hold.uses, hold.room(), total) { has_total(needed, total) }
  }

  // The least that this hold has to gain, to make each total.
  var gained = List.filled(needed.size, 0)
  for total in hold.uses..needed.size {
    invariant every at in 0..min(total, needed.size) {
      every extra in 0..=hold.room() {
        if reaches(old needed, hold.uses, extra, at) {
          has_total(needed, at) and gained[at] <= extra
        }
      }
    }

    before = total - hold.uses
    if needed[total] is none and needed[before] is not none and gained[before] < hold.room() {
      needed[total] = count
      gained[total] = gained[before] + 1
    }
  }
}
