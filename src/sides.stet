// Adds up the breaths that each pose gets on the right and on the left.
part sides_proofs

import ./sequence { Cue, Sequence }
import ./source { Side }
import ./timetable { Entry }

pub data Totals { right: Int = 0, left: Int = 0 }

pub fn totals_by_name(class: Sequence, entries: [Entry]) -> Map<Text, Totals> {
  proved require timetable.has_every_cue(class, entries)
  claim result.keys() == names_with_sides(class, entries)
  claim every name, totals in result {
    totals.right == breaths_on(:right, name, class, entries)
      and totals.left == breaths_on(:left, name, class, entries)
  }

  // Printing a name is slow, so it's done once for each step that has sides, and not for each row.
  names = class.steps.map(step => if step.pose.has_sides { step.pose.printed_name() } else { "" })
  var by_name = Map<Text, Totals>()
  for at, entry in entries {
    invariant by_name.keys() == names_with_sides(class, entries[..at])
    invariant every name: Text {
      (by_name.get(name)?.right else 0) == breaths_on(:right, name, class, entries[..at])
        and (by_name.get(name)?.left else 0) == breaths_on(:left, name, class, entries[..at])
    }

    side = entry.cue.side else continue
    prove name_of(class, entry.cue) == names[entry.cue.step]
    edit totals = by_name.get_or_insert(names[entry.cue.step], Totals {})
    match side {
      :right => totals.right += entry.breaths
      :left => totals.left += entry.breaths
    }
  }

  by_name
}

spec fn name_of(class: Sequence, cue: Cue) -> Text {
  if class.steps.get(cue.step) is some(step) { step.pose.printed_name() } else { "" }
}

// The printed names, in the order of each one's first entry with a side.
pub spec fn names_with_sides(class: Sequence, entries: [Entry]) -> [Text] {
  // No pose with a side is overlooked, and none comes twice.
  claim every entry in entries {
    entry.cue.side is none or result.has(name_of(class, entry.cue))
  }

  claim every listed in result { result.count_of(listed) == 1 }

  last = entries.last() else return []
  earlier = names_with_sides(class, entries[..entries.size - 1])
  name = name_of(class, last.cue)
  if last.cue.side is none or earlier.has(name) { earlier } else { earlier + [name] }
}

pub spec fn breaths_on(side: Side, name: Text, class: Sequence, entries: [Entry]) -> Int {
  entries.sum(entry => {
    if entry.cue.side == side and name_of(class, entry.cue) == name { entry.breaths } else { 0 }
  })
}
