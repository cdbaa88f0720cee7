// Writes a timetable out for the teacher to read.
import unicode
import ./clock
import ./poses
import ./sequence { Section, Sequence, Step }
import ./sides { Totals }
import ./timetable { Entry, Timetable }

const alignments: List<unicode.Align> = [:right, :left, :left, :right]

pub fn render(class: Sequence, timed: Timetable) -> Text {
  proved require timetable.has_every_cue(class, timed.entries)

  // The table is printed, then any rounding, then any sections that are off time, then any uneven
  // poses, then the summary as the last line, and nothing else.
  claim result.bytes
    == table_of(class, timed)
      + "\n"
      + rounded_line(timed)
      + off_time_lines(class, timed)
      + uneven_lines(class, timed.entries)
      + summary(class, timed)
      + "\n"

  warnings = rounded_line(timed) + off_time_lines(class, timed) + uneven_lines(class, timed.entries)
  "{table_of(class, timed)}\n{warnings}{summary(class, timed)}\n"
}

// The headings go in once the rows are lined up, so that they can't affect the columns.
fn table_of(class: Sequence, timed: Timetable) -> Text {
  proved require timed.entries.size == class.cues.size

  // Every line of the table is printed as it would be without headings, and nothing is added but
  // each heading above its first pose.
  claim if class.sections.is_empty() {
    result == unicode.format_table(rows_of(class, timed), alignments)
  } else {
    result.bytes == with_headings(
      unicode.format_table(rows_of(class, timed), alignments).lines(),
      class,
      timed,
    )
  }

  rows = unicode.format_table(rows_of(class, timed), alignments)
  if class.sections.is_empty() { return rows }

  lines = rows.lines()
  var text = "", next = 0
  for at, line in lines {
    invariant text.bytes == with_headings(lines[..at], class, timed)
    invariant every index, section in class.sections {
      (index < next) == (section.start.cues < at - 1)
    }

    // The first line has the columns' titles.
    if class.sections.get(next) is some(section) and section.start.cues == at - 1 {
      text.add(heading_lines(class, timed, next))
      next += 1
    }

    text.add(line)
    text.add("\n")
  }

  text
}

spec fn with_headings(lines: [Str], class: Sequence, timed: Timetable) -> [u8] {
  last = lines.last() else return []
  above = lines[..lines.size - 1]
  heading = if class.sections.find_where(section => section.start.cues == above.size - 1)
      is some(at) {
    said_above(class, timed, at)
  } else {
    []
  }

  with_headings(above, class, timed) + heading + last.bytes + "\n"
}

spec fn said_above(class: Sequence, timed: Timetable, at: Int) -> [u8] {
  section = class.sections.get(at) else return []
  end = if class.sections.get(at + 1) is some(next) {
    section_start_time(next, timed)
  } else {
    timed.end
  }

  (if section.start.cues == 0 { "== " } else { "\n== " })
    + poses.as_printed(section.heading.name).bytes
    + " (lasts "
    + as_clock(end - section_start_time(section, timed))
    + ")\n"
}

// The time in the row of a section's first pose.
spec fn section_start_time(section: Section, timed: Timetable) -> Int {
  timed.entries.get(section.start.cues)?.start else timed.end
}

fn heading_lines(class: Sequence, timed: Timetable, at: Size) -> Text {
  proved require timed.entries.size == class.cues.size
  claim result.bytes == said_above(class, timed, at)

  section = class.sections[at]
  end = class.sections.get(at + 1)?.start else class.end()
  lasts = timed.time_after(end.cues) - timed.time_after(section.start.cues)
  gap = if section.start.cues == 0 { "" } else { "\n" }
  "{gap}== {poses.as_printed(section.heading.name)} (lasts {clock.text(lasts)})\n"
}

fn rows_of(class: Sequence, timed: Timetable) -> List<List<Text>> {
  // Between the titles and the end, there's a row for each entry, and nothing else.
  claim result.size == timed.entries.size + 2
  claim every at, entry in timed.entries {
    class.steps.get(entry.cue.step) is some(step) and shows(result[at + 1], entry, step)
  }

  claim result.last() is some([time, "End"]) and time == as_clock(timed.end)

  var rows: List<List<Text>> = [["Start", "Pose", "Side", "Breaths", "Limits"]]
  for entry in timed.entries { rows.push(row(entry, class.steps[entry.cue.step])) }
  rows.push([clock.text(timed.end), "End"])
  rows
}

spec fn shows(cells: [Text], entry: Entry, step: Step) -> Bool {
  [start, name, side, breaths, range, mark] = cells else return false
  limits = step.limits
  start == as_clock(entry.start)
    and name == step.pose.name
    and side == match entry.cue.side {
      some(:left) => "left"
      some(:right) => "right"
      none => ""
    }
    and breaths == "{entry.breaths}"
    and (if limits.shortest == limits.longest {
      range == ""
    } else {
      range == "{limits.shortest}-{limits.longest}"
    })
    and mark == match entry.abrupt {
      some(:down) => "! abrupt: standing to floor"
      some(:up) => "! abrupt: floor to standing"
      none => ""
    }
}

spec fn as_clock(seconds: Int) -> [u8] {
  signed_decimal(seconds / 60) + ":" + zero_padded(seconds % 60, 2)
}

fn row(entry: Entry, step: Step) -> List<Text> {
  claim shows(result, entry, step)

  side = entry.cue.side?.name else ""
  limits = step.limits
  range = if limits.is_adjustable() { "{limits.shortest}-{limits.longest}" } else { "" }
  mark = if entry.abrupt is some(move) { "! abrupt: {move.text}" } else { "" }
  [clock.text(entry.start), step.pose.name, side, "{entry.breaths}", range, mark]
}

// This is empty unless a row misses its single time.
fn rounded_line(timed: Timetable) -> Text {
  claim result.bytes == said_of_rounding(timed)

  var count = 0, written: i128 = 0, held: i128 = 0
  for at, entry in timed.entries {
    invariant Rounding { count, written, held } == rounding_in(timed.entries[..at], timed.breath)

    time = entry.cue.single_time else continue
    lasts = i128(entry.breaths) * timed.breath
    if lasts == time { continue }
    count += 1
    written += time
    held += lasts
  }

  if count == 0 { return "" }
  holds = if count == 1 { "hold" } else { "holds" }
  "Rounded to whole breaths: {count} {holds}, "
    + "from {clock.text(written)} to {clock.text(held)} in all.\n"
}

// The rows that miss their single times, with their seconds as written and as held.
spec data Rounding { count: Int, written: Int, held: Int }

spec fn rounding_in(entries: [Entry], breath: Int) -> Rounding {
  missed = entries.filter(entry => {
    entry.cue.single_time is some(time) and entry.breaths * breath != time
  })

  Rounding {
    count: missed.size,
    written: missed.sum(entry => entry.cue.single_time else 0),
    held: missed.sum(entry => entry.breaths * breath),
  }
}

spec fn said_of_rounding(timed: Timetable) -> [u8] {
  rounding = rounding_in(timed.entries, timed.breath)
  if rounding.count == 0 { return [] }
  "Rounded to whole breaths: "
    + signed_decimal(rounding.count)
    + (if rounding.count == 1 { " hold, from " } else { " holds, from " })
    + as_clock(rounding.written)
    + " to "
    + as_clock(rounding.held)
    + " in all.\n"
}

fn off_time_lines(class: Sequence, timed: Timetable) -> Text {
  // Each section that misses its time by a breath or more has one line, in order and with its true
  // start, and no other section has any.
  claim result.bytes == class.sections.flat_map(section => said_of_miss(section, timed))

  var lines = ""
  for section in class.sections { lines.add(off_time_line(section, timed)) }
  lines
}

spec fn said_of_miss(section: Section, timed: Timetable) -> [u8] {
  wanted = section.heading.wanted else return []
  start = section_start_time(section, timed)
  if wanted - timed.breath < start < wanted + timed.breath { return [] }
  "Off time: "
    + poses.as_printed(section.heading.name).bytes
    + " starts at "
    + as_clock(start)
    + ", "
    + (if start > wanted {
      as_clock(start - wanted) + " after"
    } else {
      as_clock(wanted - start) + " before"
    })
    + " the "
    + as_clock(wanted)
    + " you asked for.\n"
}

// This is empty unless the section misses a time by a breath or more.
fn off_time_line(section: Section, timed: Timetable) -> Text {
  claim result.bytes == said_of_miss(section, timed)

  wanted = section.heading.wanted else return ""
  start = timed.time_after(section.start.cues)
  miss = (start - wanted).abs()
  if miss < timed.breath { return "" }
  name = poses.as_printed(section.heading.name)
  way = if start < wanted { "before" } else { "after" }
  "Off time: {name} starts at {clock.text(start)}, "
    + "{clock.text(miss)} {way} the {clock.text(wanted)} you asked for.\n"
}

fn uneven_lines(class: Sequence, entries: [Entry]) -> Text {
  proved require timetable.has_every_cue(class, entries)

  // Each uneven pose has one line, in order and with its true totals, and no other pose has any.
  spec names = sides.names_with_sides(class, entries)
  claim result.bytes == names.flat_map(name => said_of(name, class, entries))

  by_name = sides.totals_by_name(class, entries)
  var lines = ""
  for at, (name, totals) in by_name.into_list() {
    invariant lines.bytes == names[..at].flat_map(done => said_of(done, class, entries))

    prove name == names[at]
    line = uneven_line(name, totals)
    prove line.bytes == said_of(name, class, entries)
    lines.add(line)
  }

  lines
}

spec fn said_of(name: Text, class: Sequence, entries: [Entry]) -> [u8] {
  right = sides.breaths_on(:right, name, class, entries)
  left = sides.breaths_on(:left, name, class, entries)
  if right == left { return [] }
  "Uneven sides: "
    + name.bytes
    + " has "
    + signed_decimal(right)
    + (if right == 1 { " breath" } else { " breaths" })
    + " on the right and "
    + signed_decimal(left)
    + " on the left.\n"
}

// This is empty if the sides are even.
fn uneven_line(name: Str, totals: Totals) -> Text {
  if totals.right == totals.left { return "" }
  breaths = if totals.right == 1 { "breath" } else { "breaths" }
  "Uneven sides: {name} has {totals.right} {breaths} on the right and {totals.left} on the left.\n"
}

pub fn summary(class: Sequence, timed: Timetable) -> Text {
  // An overrun is always reported, with its size, and so is spare time.
  claim if timed.end > timed.length {
    result.bytes.starts_with("OVERRUN: " + as_clock(timed.end - timed.length) + " ")
  } else if timed.end < timed.length {
    result.bytes.starts_with("Leaves " + as_clock(timed.length - timed.end) + " ")
  } else {
    result.starts_with("Fills ")
  }

  the_class = "the {clock.text(timed.length)} class"
  match timed.outcome() {
    :exact => "Fills {the_class} exactly."
    :early(seconds) if seconds >= timed.breath and not are_all_longest(class, timed.entries) => "Leaves {clock.text(seconds)} of {the_class} spare, so that repeated poses keep the same count."
    :early(seconds) =>
      "Leaves {clock.text(seconds)} of {the_class} spare. No holds within your limits come closer."
    :over(seconds) =>
      "OVERRUN: {clock.text(seconds)} longer than {the_class}, with every hold at its shortest."
  }
}

fn are_all_longest(class: Sequence, entries: [Entry]) -> Bool {
  entries.all(entry => entry.breaths == class.steps[entry.cue.step].limits.longest)
}
