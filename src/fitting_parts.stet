// Fits a class whose parts should start at given times.
//
// The fullest total is settled first. Then each part in turn ends as near to the next one's time as
// still lets the later holds make up that total. Last, each part is fitted to its own length.
part of fitting

// The part that begins with this hold should start this many seconds into the class.
pub data Goal { first_hold: Size, seconds: Size }

// Returns each hold's breaths, for a class that has time for `budget` breaths of `breath` seconds.
pub fn fit_parts(holds: [Hold], budget: Size, goals: [Goal], breath: Int) -> List<Breaths> {
  spare = breaths_to_share(holds, budget)
  if goals.is_empty() or spare == 0 { return fit(holds, budget) }
  fit_to_ends(holds, goals, ends_of_parts(holds, spare, goals, breath))
}

// Returns how many breaths into the class each part ends. The first is the one before any goal,
// and may have no holds.
fn ends_of_parts(holds: [Hold], spare: Size, goals: [Goal], breath: Int) -> List<Int> {
  // Counting from the last hold, this one list says what the holds after any part can gain.
  needed = holds_needed(holds.reversed(), spare)
  var left = needed.find_last_where(count => count is not none) else panic("0 is always a total")
  total = shortest_total(holds) + left
  var ends = List<Int>(), first = 0, end = 0
  for goal in goals {
    own = holds[first..goal.first_hold]
    earliest = end + shortest_total(own)
    later = holds.size - goal.first_hold
    gain = nearest_gain(own, left, needed, later, goal.seconds - earliest * breath, breath)
    left -= gain
    first = goal.first_hold
    end = earliest + gain
    ends.push(end)
  }

  ends.push(total)
  ends
}

fn shortest_total(holds: [Hold]) -> Int { holds.sum(hold => hold.uses * hold.limits.shortest) }

// Returns the breaths for a part to gain that come nearest to taking `seconds`, or the fewer of two
// that are equally near. The rest of `left` has to need no more than the `later` holds.
fn nearest_gain(
  holds: [Hold],
  left: Size,
  needed: [Int?],
  later: Int,
  seconds: Int,
  breath: Int,
) -> Int {
  room = holds.sum(hold => i128(hold.uses) * hold.room())
  var best: Int? = none
  for gain, own in holds_needed(holds, Size(min(room, left))) {
    if own is not none and needed[left - gain] is some(count) and count <= later {
      if best is some(fewer)
          and (fewer * breath - seconds).abs() <= (gain * breath - seconds).abs() {
        continue
      }

      best = gain
    }
  }

  best else panic("this part and the later ones can gain what's left")
}

fn fit_to_ends(holds: [Hold], goals: [Goal], ends: [Int]) -> List<Breaths> {
  var breaths = List<Breaths>(), start = 0
  for at, end in ends {
    own = holds[breaths.size..(goals.get(at)?.first_hold else holds.size)]
    fitted = fit(own, end - start)
    if total_of(own, fitted) != end - start { panic("a part can make the total that it was given") }
    breaths.append(fitted)
    start = end
  }

  breaths
}
