// Chooses how many breaths each hold gets. It fills the class, brings the holds into proportion,
// and then equalizes those that are alike.
part fitting_terms, fitting_proofs
part fitting_fill, fitting_fill_proofs
part fitting_proportion, fitting_proportion_proofs
part fitting_like_holds, fitting_like_holds_proofs
part fitting_parts, fitting_parts_proofs

import ./holds { Breaths, Limits }

pub type Uses = Int where it >= 1

// A hold, and how many times the class does it.
pub data Hold { limits: Limits, uses: Uses }

// The breaths that each use can gain.
fn Hold.room(self) -> Int { @limits.longest - @limits.shortest }

// These totals are exact in an i128, however large a limit is.
fn shortest_total(holds: [Hold]) -> i128 {
  holds.sum(hold => i128(hold.uses) * hold.limits.shortest)
}

fn longest_total(holds: [Hold]) -> i128 { holds.sum(hold => i128(hold.uses) * hold.limits.longest) }

fn total_room(holds: [Hold]) -> i128 { holds.sum(hold => i128(hold.uses) * hold.room()) }

// Returns how many breaths `fit` has to share out, which is what its memory grows with. That's none
// if every hold has to be at its shortest, or can be at its longest.
pub fn breaths_to_share(holds: [Hold], budget: Size) -> Size {
  shortest = shortest_total(holds)
  longest = longest_total(holds)
  if shortest < budget < longest { Size(budget - shortest) } else { 0 }
}

// Returns each hold's breaths, for a class that has time for `budget` breaths in all.
pub fn fit(holds: [Hold], budget: Size) -> List<Breaths> {
  claim is_within_limits(holds, result)
  claim is_fullest(holds, result, budget)
  claim if taken(holds, result) > budget { is_shortest(holds, result) }
  claim is_in_proportion(holds, result)
  claim are_like_holds_equalized(holds, result)
  claim if breaths_to_share(holds, budget) == 0 {
    is_shortest(holds, result) or is_longest(holds, result)
  }

  breaths = fill(holds, budget)
  if breaths_to_share(holds, budget) > 0 {
    return equalize(holds, bring_into_proportion(holds, breaths))
  }

  proof extremes_are_in_proportion(holds, breaths)
  breaths
}

fn total_of(holds: [Hold], breaths: [Breaths]) -> Size {
  claim result == taken(holds, breaths)

  List.filled_by(holds.size, at => holds[at].uses * breaths[at]).sum()
}
