// Brings a full class's holds into proportion. If a hold is far from its share, the class is filled
// again with narrower limits.
part of fitting

// Returns a choice that takes as many breaths as `filled`, and whose furthest hold is as near to
// its share as it can be. `fill` settles one hold at a time, so it can leave all its rounding to
// the last.
fn bring_into_proportion(holds: [Hold], take filled: List<Breaths>) -> List<Breaths> {
  proved require is_within_limits(holds, filled) and least_taken(holds) < most_taken(holds)
  claim is_within_limits(holds, result) and taken(holds, result) == taken(holds, old filled)
  claim is_in_proportion(holds, result)

  proof between_extremes(holds, filled)
  total = total_of(holds, filled)
  shares = shares_of(holds, total)
  var best = filled, low = 0, high = slack_of(shares, best)
  while low < high {
    invariant is_within_limits(holds, best) and taken(holds, best) == total

    // The least slack that works is between `low` and `high`.
    invariant 0 <= low and 0 <= high and are_within_slack(shares, best, high)

    // No slack below `low` works.
    invariant needs_slack(holds, shares, total, low)

    // It's nearly always a small slack that works, and those are the quickest to try.
    slack = min(2 * low, (low + high) / 2)
    narrowed = List.filled_by(holds.size, at => holds[at].narrowed(shares[at], slack))
    nearer = fill(narrowed, total)
    proof narrowing(holds, shares, slack, narrowed, nearer, total)
    if total_of(holds, nearer) == total {
      best = nearer
      high = slack
    } else {
      low = slack + 1
    }
  }

  proof least_slack_is_in_proportion(holds, shares, best, low)
  best
}

// Returns what each hold would get if they all stretched by the same fraction of their room, to
// take `total` breaths. That may be between two whole numbers, so it's rounded both down and up.
fn shares_of(holds: [Hold], total: Size) -> List<Limits> {
  proved require least_taken(holds) <= total <= most_taken(holds)
  proved require least_taken(holds) < most_taken(holds)
  claim are_shares(holds, total, result)

  gained = total - shortest_total(holds)
  room = total_room(holds)
  holds.map(hold => hold.share(gained, room))
}

fn Hold.share(self, gained: i128, room: i128) -> Limits {
  claim if 0 <= gained <= room and room > 0 { is_share(@limits, gained, room, result) }

  Limits {
    shortest: @limits.shortest + Int(gained * @room() / room),
    longest: @limits.shortest + Int((gained * @room() + room - 1) / room),
  }
}

// Returns how far the furthest hold is from its share.
fn slack_of(shares: [Limits], breaths: [Breaths]) -> Int {
  claim result >= 0 and are_within_slack(shares, breaths, result)

  var slack = 0
  for at, share in shares {
    slack = max(slack, max(share.shortest - breaths[at], breaths[at] - share.longest))
  }

  slack
}

fn Hold.narrowed(self, share: Limits, slack: Int) -> Hold {
  shortest = max(@limits.shortest, share.shortest - slack)
  longest = min(@limits.longest, share.longest + slack)
  Hold { limits: Limits { shortest, longest }, uses: @uses }
}
