// Why the holds end up in proportion. None of this runs.
part of fitting

proof fn extremes_are_in_proportion(holds: [Hold], breaths: [Int]) {
  require is_shortest(holds, breaths) or is_longest(holds, breaths)
  claim is_in_proportion(holds, breaths)

  if is_shortest(holds, breaths) {
    taken_is_sum(holds, breaths, hold => hold.uses * hold.limits.shortest)
  } else {
    taken_is_sum(holds, breaths, hold => hold.uses * hold.limits.longest)
  }
}

// `share` is the hold's exact share, rounded down and up.
spec fn is_share(limits: Limits, gained: Int, room: Int, share: Limits) -> Bool {
  spec exact = gained * (limits.longest - limits.shortest)
  spec down = share.shortest - limits.shortest
  spec up = share.longest - limits.shortest
  down * room <= exact < (down + 1) * room
    and (up - 1) * room < exact <= up * room
    and limits.shortest <= share.shortest
    and share.longest <= limits.longest
}

spec fn are_shares(holds: [Hold], total: Int, shares: [Limits]) -> Bool {
  spec gained = total - least_taken(holds)
  spec room = most_taken(holds) - least_taken(holds)
  shares.size == holds.size
    and every at, hold in holds { is_share(hold.limits, gained, room, shares[at]) }
}

spec fn are_within_slack(shares: [Limits], breaths: [Int], slack: Int) -> Bool {
  shares.size <= breaths.size and every at, share in shares {
    share.shortest - slack <= breaths[at] <= share.longest + slack
  }
}

// No choice that takes `total` breaths has less than this slack.
spec fn needs_slack(holds: [Hold], shares: [Limits], total: Int, slack: Int) -> Bool {
  every other: [Int] {
    if slack > 0 and is_within_limits(holds, other) and taken(holds, other) == total {
      not are_within_slack(shares, other, slack - 1)
    }
  }
}

proof fn same_uses(holds: [Hold], narrowed: [Hold], breaths: [Int]) {
  require narrowed.size == holds.size, every at, hold in holds { narrowed[at].uses == hold.uses }
  claim taken(narrowed, breaths) == taken(holds, breaths)
}

// If the fullest choice within narrower limits misses the total, every choice within them does.
proof fn narrowing(
  holds: [Hold],
  shares: [Limits],
  slack: Int,
  narrowed: [Hold],
  nearer: [Int],
  total: Int,
) {
  require narrowed.size == holds.size, shares.size == holds.size
  require every at, hold in holds {
    narrowed[at].uses == hold.uses
      and narrowed[at].limits.shortest == max(hold.limits.shortest, shares[at].shortest - slack)
      and narrowed[at].limits.longest == min(hold.limits.longest, shares[at].longest + slack)
  }

  require is_within_limits(narrowed, nearer), is_fullest(narrowed, nearer, total)
  require if taken(narrowed, nearer) > total { is_shortest(narrowed, nearer) }
  claim is_within_limits(holds, nearer) and are_within_slack(shares, nearer, slack)
  claim if taken(holds, nearer) != total { needs_slack(holds, shares, total, slack + 1) }

  same_uses(holds, narrowed, nearer)
  prove every other: [Int] {
    if is_within_limits(holds, other)
        and taken(holds, other) == total
        and are_within_slack(shares, other, slack) {
      taken(holds, nearer) == total
    }
  } by {
    same_uses(holds, narrowed, other)
  }
}

proof fn slacks_are_distances(
  holds: [Hold],
  shares: [Limits],
  total: Int,
  breaths: [Int],
  distance: Int,
) {
  spec room = most_taken(holds) - least_taken(holds)

  require room > 0, are_shares(holds, total, shares), breaths.size == holds.size

  claim are_near_shares(holds, breaths, total, distance)
    == are_within_slack(shares, breaths, distance - 1)
}

proof fn least_slack_is_in_proportion(holds: [Hold], shares: [Limits], best: [Int], slack: Int) {
  spec total = taken(holds, best)

  require least_taken(holds) < most_taken(holds),
    are_shares(holds, total, shares),
    best.size == holds.size
  require are_within_slack(shares, best, slack), needs_slack(holds, shares, total, slack)

  claim is_in_proportion(holds, best)

  prove every other: [Int] {
    every distance: Breaths {
      if is_within_limits(holds, other)
          and taken(holds, other) == total
          and are_near_shares(holds, other, total, distance) {
        are_near_shares(holds, best, total, distance)
      }
    }
  } by {
    slacks_are_distances(holds, shares, total, other, distance)
  }
}
