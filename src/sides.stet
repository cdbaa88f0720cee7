// Adds up the breaths that each pose gets on the right and on the left.
import ./sequence { Sequence }
import ./timetable { Entry }

pub data Totals { right: Int = 0, left: Int = 0 }

// The keys are printed names, in the order of each one's first entry with a side.
pub fn totals_by_name(class: Sequence, entries: [Entry]) -> Map<Text, Totals> {
  var by_name = Map<Text, Totals>()
  for entry in entries {
    side = entry.cue.side else continue
    edit totals = by_name.get_or_insert(class.pose_of(entry.cue).printed_name(), Totals {})
    match side {
      :right => totals.right += entry.breaths
      :left => totals.left += entry.breaths
    }
  }

  by_name
}
