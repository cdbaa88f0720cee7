// Equalizes like holds, which have the same limits and uses, so that they differ by a breath at
// most.
part of fitting

// Holds with the same limits and uses can pass breaths to each other without changing the total.
fn equalize(holds: [Hold], take breaths: List<Breaths>) -> List<Breaths> {
  proved require is_within_limits(holds, breaths)
  claim is_within_limits(holds, result) and taken(holds, result) == taken(holds, old breaths)
  claim are_like_holds_equalized(holds, result)
  claim if is_in_proportion(holds, old breaths) { is_in_proportion(holds, result) }

  by_hold = places_by_hold(holds)
  for kind, alike in by_hold {
    invariant breaths.size == holds.size and taken(holds, breaths) == taken(holds, old breaths)
    invariant every at, hold in holds {
      if _rest.has(hold) {
        breaths[at] == (old breaths)[at]
      } else {
        is_near_average(breaths[at], places_of(holds, hold), old breaths)
      }
    }

    spec before = breaths
    prove sum_at(alike, before) == sum_at(alike, old breaths)
    share_equally(edit breaths, alike)
    proof like_holds_changed(holds, before, breaths, alike, kind.uses)
  }

  proof equalizing_loses_nothing(holds, old breaths, breaths)
  breaths
}

fn places_by_hold(holds: [Hold]) -> Map<Hold, List<Int>> {
  claim every hold in holds { result.has(hold) }
  claim every hold, places in result { places == places_of(holds, hold) }

  var by_hold = Map<Hold, List<Int>>()
  for at, hold in holds {
    invariant every kind: Hold {
      if by_hold.get(kind) is some(places) {
        places == places_of(holds[..at], kind)
      } else {
        places_of(holds[..at], kind).is_empty()
      }
    }

    by_hold.get_or_insert(hold, []).push(at)
  }

  by_hold
}

// Each count in turn moves to the average of those that are left, rounded toward where it was. So
// counts that are already within a breath of each other don't change.
fn share_equally(edit breaths: List<Breaths>, alike: [Int]) {
  proved require are_places_in(alike, breaths.size)
  claim differs_only_at(alike, old breaths, breaths)
  claim sum_at(alike, breaths) == sum_at(alike, old breaths)
  claim every at in alike { is_near_average(breaths[at], alike, old breaths) }

  var left = alike.sum(at => breaths[at])
  prove left == sum_at(alike, breaths)
  spec total = left
  spec low = total / max(alike.size, 1)
  spec high = (total + alike.size - 1) / max(alike.size, 1)
  for done, at in alike {
    invariant sum_at(alike[..done], breaths) + left == total
    invariant every before in 0..done { low <= breaths[alike[before]] <= high }

    // The average of what's left stays between the same two whole numbers.
    invariant low * (alike.size - done) <= left <= high * (alike.size - done)

    spec earlier = breaths
    sharing = alike.size - done
    breaths[at] = breaths[at].clamp(left / sharing, left.ceil_div(sharing))
    proof one_more_share(low, high, left, sharing, breaths[at])
    prove sum_at(alike[..done], breaths) == sum_at(alike[..done], earlier)
    left -= breaths[at]
  }
}
