// Chooses how many breaths each hold gets, so that the class is as full as it can be.
//
// A hold that's done on both sides or in several rounds grows by that many breaths at a time, so
// just sharing out the spare breaths could miss an exact fit. Instead this works out which totals
// the holds can make, and then shares out the best of them.
import ./holds { Breaths, Limits }

pub type Uses = Int where it >= 1

// A hold, and how many times the class does it.
pub data Hold { limits: Limits, uses: Uses }

// The breaths that each use can gain.
fn Hold.room(self) -> Int { @limits.longest - @limits.shortest }

// Returns each hold's breaths, for a class that has time for `budget` breaths in all.
pub fn fit(holds: [Hold], budget: Size) -> List<Breaths> {
  // Totals are exact in an i128, however large a limit is.
  shortest = holds.sum(hold => i128(hold.uses) * hold.limits.shortest)
  longest = holds.sum(hold => i128(hold.uses) * hold.limits.longest)
  if shortest >= budget { return holds.map(hold => hold.limits.shortest) }
  if longest <= budget { return holds.map(hold => hold.limits.longest) }

  // The most used holds are settled first, which leaves the finer ones to make up the difference.
  order = List.filled_by(holds.size, index => index).sorted_by(index => holds[index].uses)
  extras = share_out(order.map(index => holds[index]), Size(budget - shortest))
  var breaths = holds.map(hold => hold.limits.shortest)
  for at, index in order { breaths[index] += extras[at] }
  breaths
}

// Returns the breaths to add to each hold, which take up as much of `spare` as they can. It settles
// the last hold first. Each gets as near to its share of what's left, in proportion to its room, as
// still lets the holds before it make up the rest exactly.
fn share_out(holds: [Hold], spare: Size) -> List<Int> {
  needed = holds_needed(holds, spare)
  var left = needed.find_last_where(count => count is not none) else panic("0 is always a total")
  var room_left = holds.sum(hold => i128(hold.uses) * hold.room())
  var extras = List.filled(holds.size, 0)
  for at, hold in reverse holds {
    if hold.room() == 0 { continue }
    share = Int((i128(left) * hold.room() + room_left / 2) / room_left)
    extra = List
        .filled_by(min(hold.room(), left / hold.uses) + 1, choice => choice)
        .filter(choice => needed[left - choice * hold.uses] is some(count) and count <= at)
        .min_by(choice => (choice - share).abs())
      else panic("the holds so far can make what's left")
    extras[at] = extra
    left -= extra * hold.uses
    room_left -= i128(hold.uses) * hold.room()
  }

  extras
}

// For each total from 0 to `spare`, returns how many holds from the start of the list are needed to
// gain exactly that many breaths, or none if they can't.
fn holds_needed(holds: [Hold], spare: Size) -> List<Int?> {
  var needed: List<Int?> = List.filled(spare + 1, none)
  needed[0] = 0
  for at, hold in holds {
    if hold.room() > 0 { add_totals(edit needed, hold, at + 1) }
  }

  needed
}

// Marks with `count` each new total that stretching this hold can make.
fn add_totals(edit needed: List<Int?>, hold: Hold, count: Int) {
  // The least that this hold has to gain, to make each total.
  var gained = List.filled(needed.size, 0)
  for total in hold.uses..needed.size {
    before = total - hold.uses
    if needed[total] is none and needed[before] is not none and gained[before] < hold.room() {
      needed[total] = count
      gained[total] = gained[before] + 1
    }
  }
}
