// Why a class that's mirrored throughout has even totals. None of this runs.
part of sides

import ./holds { Limits }
import ./poses { Pose, PoseList }
import ./shorthand { Planned }

// The harm that must never happen: I mirror every sided pose, and I'm still told that one is
// uneven.
pub proof fn mirrored_class_is_even(
  lines: [source.Line],
  pose_list: PoseList,
  class: Sequence,
  entries: [Entry],
  name: Text,
) {
  require shorthand.is_all_mirrored(lines, pose_list)

  // These are what shorthand.expand and timetable.plan claim of their results.
  require shorthand.longhand(class) == shorthand.meaning(lines, pose_list)
  require timetable.has_every_cue(class, entries), timetable.has_even_sides(class, entries)

  claim breaths_on(:right, name, class, entries) == breaths_on(:left, name, class, entries)

  shorthand.mirrored_rows_are_even(
    lines,
    pose_list,
    (pose, limits, in_part) => breaths_toward(name, pose, limits, in_part, class, entries),
  )

  lean_is_difference(
    shorthand.longhand(class),
    name,
    class,
    entries,
    (pose, limits, in_part) => breaths_toward(name, pose, limits, in_part, class, entries),
  )
}

// What one row with this pose and these limits, in this part, adds to a total for `name`.
spec fn breaths_toward(
  name: Text,
  pose: Pose,
  limits: Limits?,
  in_part: Int,
  class: Sequence,
  entries: [Entry],
) -> Int {
  at = entries.find_where(entry => {
    class.steps.get(entry.cue.step) is some(step)
      and step.pose == pose
      and step.limits == limits
      and step.part == in_part
  }) else return 0

  if name_of(class, entries[at].cue) == name { entries[at].breaths } else { 0 }
}

proof fn lean_is_difference(
  rows: [Planned],
  name: Text,
  class: Sequence,
  entries: [Entry],
  weight: fn(Pose, Limits?, Int) -> Int,
) {
  require rows.size == entries.size, every at, entry in entries { rows[at].side == entry.cue.side }
  require every at, entry in entries {
    entry.cue.side is none
      or weight(rows[at].pose, rows[at].limits, rows[at].part)
        == if name_of(class, entry.cue) == name { entry.breaths } else { 0 }
  }

  claim shorthand.lean(rows, weight)
    == breaths_on(:right, name, class, entries) - breaths_on(:left, name, class, entries)

  spec last = rows.size - 1
  if last >= 0 {
    lean_is_difference(rows[..last], name, class, entries[..last], weight)
  }
}
