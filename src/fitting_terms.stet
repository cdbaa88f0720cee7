// The terms of fitting's claims. None of this runs.
part of fitting

pub spec fn is_within_limits(holds: [Hold], breaths: [Int]) -> Bool {
  breaths.size == holds.size
    and every at, hold in holds { hold.limits.shortest <= breaths[at] <= hold.limits.longest }
}

// The breaths that the hold at a position takes, over all its uses.
pub spec fn taken_by(holds: [Hold], breaths: [Int], at: Int) -> Int {
  if 0 <= at < holds.size and at < breaths.size { holds[at].uses * breaths[at] } else { 0 }
}

pub spec fn taken(holds: [Hold], breaths: [Int]) -> Int {
  range_list(0, holds.size).sum(at => taken_by(holds, breaths, at))
}

pub spec fn least_taken(holds: [Hold]) -> Int {
  holds.sum(hold => hold.uses * hold.limits.shortest)
}

pub spec fn most_taken(holds: [Hold]) -> Int { holds.sum(hold => hold.uses * hold.limits.longest) }

pub spec fn taken_by_first(holds: [Hold], extras: [Int], count: Int) -> Int {
  range_list(0, count).sum(at => taken_by(holds, extras, at))
}

pub spec fn is_shortest(holds: [Hold], breaths: [Int]) -> Bool {
  breaths.size == holds.size and every at, hold in holds { breaths[at] == hold.limits.shortest }
}

spec fn is_longest(holds: [Hold], breaths: [Int]) -> Bool {
  breaths.size == holds.size and every at, hold in holds { breaths[at] == hold.limits.longest }
}

// No other choice takes more breaths without going over the budget.
pub spec fn is_fullest(holds: [Hold], breaths: [Int], budget: Int) -> Bool {
  every other: [Int] {
    if is_within_limits(holds, other) and taken(holds, other) <= budget {
      taken(holds, other) <= taken(holds, breaths)
    }
  }
}

// Whether a hold is less than `distance` breaths from its share, in a class that has gained
// `gained` breaths of the `room` that it could.
pub spec fn is_near_share(
  limits: Limits,
  breaths: Int,
  gained: Int,
  room: Int,
  distance: Int,
) -> Bool {
  spec error = (breaths - limits.shortest) * room - gained * (limits.longest - limits.shortest)
  -distance * room < error < distance * room
}

pub spec fn are_near_shares(holds: [Hold], breaths: [Int], total: Int, distance: Int) -> Bool {
  spec gained = total - least_taken(holds)
  spec room = most_taken(holds) - least_taken(holds)
  breaths.size == holds.size and every at, hold in holds {
    is_near_share(hold.limits, breaths[at], gained, room, distance)
  }
}

// If a choice that's as full keeps all the holds within some distance of their shares, so does
// this.
pub spec fn is_in_proportion(holds: [Hold], breaths: [Int]) -> Bool {
  spec total = taken(holds, breaths)
  every other: [Int] {
    every distance: Breaths {
      if is_within_limits(holds, other)
          and taken(holds, other) == total
          and are_near_shares(holds, other, total, distance) {
        are_near_shares(holds, breaths, total, distance)
      }
    }
  }
}

// Holds with the same limits and uses differ by a breath at most.
pub spec fn are_like_holds_equalized(holds: [Hold], breaths: [Int]) -> Bool {
  breaths.size == holds.size and every a, first in holds {
    every b, second in holds {
      if first == second { breaths[a] <= breaths[b] + 1 }
    }
  }
}
