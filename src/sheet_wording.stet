// What the sheet's claims say that it prints. None of this runs. It's kept apart from the code that
// prints, so that one slip can't be in both.
part of sheet

spec fn as_clock(seconds: Int) -> [u8] {
  signed_decimal(seconds / 60) + ":" + zero_padded(seconds % 60, 2)
}

spec fn shows(cells: [Text], entry: Entry, step: Step) -> Bool {
  [start, name, side, breaths, range, mark] = cells else return false
  limits = step.limits
  start == as_clock(entry.start)
    and name == step.pose.name
    and side == match entry.cue.side {
      some(:left) => "left"
      some(:right) => "right"
      none => ""
    }
    and breaths == "{entry.breaths}"
    and (if limits.shortest == limits.longest {
      range == ""
    } else {
      range == "{limits.shortest}-{limits.longest}"
    })
    and mark == match entry.abrupt {
      some(:down) => "! abrupt: standing to floor"
      some(:up) => "! abrupt: floor to standing"
      none => ""
    }
}

spec fn with_headings(lines: [Str], class: Sequence, timed: Timetable) -> [u8] {
  last = lines.last() else return []
  above = lines[..lines.size - 1]
  heading = if class.sections.find_where(section => section.start.cues == above.size - 1)
      is some(at) {
    heading_wording(class, timed, at)
  } else {
    []
  }

  with_headings(above, class, timed) + heading + last.bytes + "\n"
}

spec fn heading_wording(class: Sequence, timed: Timetable, at: Int) -> [u8] {
  section = class.sections.get(at) else return []
  end = if class.sections.get(at + 1) is some(next) {
    section_start_time(next, timed)
  } else {
    timed.end
  }

  (if section.start.cues == 0 { "== " } else { "\n== " })
    + poses.as_printed(section.heading.name).bytes
    + " (lasts "
    + as_clock(end - section_start_time(section, timed))
    + ")\n"
}

// The time in the row of a section's first pose.
spec fn section_start_time(section: Section, timed: Timetable) -> Int {
  timed.entries.get(section.start.cues)?.start else timed.end
}

// The rows that miss their single times, with their seconds as written and as held.
spec data Rounding { count: Int, written: Int, held: Int }

spec fn rounding_in(entries: [Entry], breath: Int) -> Rounding {
  missed = entries.filter(entry => {
    entry.cue.single_time is some(time) and entry.breaths * breath != time
  })

  Rounding {
    count: missed.size,
    written: missed.sum(entry => entry.cue.single_time else 0),
    held: missed.sum(entry => entry.breaths * breath),
  }
}

spec fn rounded_wording(timed: Timetable) -> [u8] {
  rounding = rounding_in(timed.entries, timed.breath)
  if rounding.count == 0 { return [] }
  "Rounded to whole breaths: "
    + signed_decimal(rounding.count)
    + (if rounding.count == 1 { " hold, from " } else { " holds, from " })
    + as_clock(rounding.written)
    + " to "
    + as_clock(rounding.held)
    + " in all.\n"
}

spec fn off_time_wording(section: Section, timed: Timetable) -> [u8] {
  wanted = section.heading.wanted else return []
  start = section_start_time(section, timed)
  if wanted - timed.breath < start < wanted + timed.breath { return [] }
  "Off time: "
    + poses.as_printed(section.heading.name).bytes
    + " starts at "
    + as_clock(start)
    + ", "
    + (if start > wanted {
      as_clock(start - wanted) + " after"
    } else {
      as_clock(wanted - start) + " before"
    })
    + " the "
    + as_clock(wanted)
    + " you asked for.\n"
}

spec fn uneven_wording(name: Text, class: Sequence, entries: [Entry]) -> [u8] {
  right = sides.breaths_on(:right, name, class, entries)
  left = sides.breaths_on(:left, name, class, entries)
  if right == left { return [] }
  "Uneven sides: "
    + name.bytes
    + " has "
    + signed_decimal(right)
    + (if right == 1 { " breath" } else { " breaths" })
    + " on the right and "
    + signed_decimal(left)
    + " on the left.\n"
}
