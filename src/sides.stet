// Adds up the breaths that each pose gets on the right and on the left.
import ./sequence { Sequence }
import ./timetable { Entry }

pub data Totals { right: Int = 0, left: Int = 0 }

// The keys are printed names, in the order of each one's first entry with a side.
pub fn totals_by_name(class: Sequence, entries: [Entry]) -> Map<Text, Totals> {
  // Printing a name is slow, so it's done once for each step that has sides, and not for each
  // entry.
  names = class.steps.map(step => if step.pose.has_sides { step.pose.printed_name() } else { "" })
  var by_name = Map<Text, Totals>()
  for entry in entries {
    side = entry.cue.side else continue
    edit totals = by_name.get_or_insert(names[entry.cue.step], Totals {})
    match side {
      :right => totals.right += entry.breaths
      :left => totals.left += entry.breaths
    }
  }

  by_name
}
