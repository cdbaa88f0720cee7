// Writes a timetable out for the teacher to read.
part sheet_wording

import unicode
import ./clock
import ./poses
import ./sequence { Section, Sequence, Step }
import ./sides { Totals }
import ./timetable { Entry, Timetable }

const alignments: List<unicode.Align> = [:right, :left, :left, :right]

pub fn render(class: Sequence, timed: Timetable) -> Text {
  proved require timetable.has_every_cue(class, timed.entries)

  // The table is printed, then any rounding, then any sections that are off time, then any uneven
  // poses, then the summary as the last line, and nothing else.
  claim result.bytes
    == table_of(class, timed)
      + "\n"
      + rounded_line(timed)
      + off_time_lines(class, timed)
      + uneven_lines(class, timed.entries)
      + summary(class, timed)
      + "\n"

  warnings = rounded_line(timed) + off_time_lines(class, timed) + uneven_lines(class, timed.entries)
  "{table_of(class, timed)}\n{warnings}{summary(class, timed)}\n"
}

// The headings go in once the rows are lined up, so that they can't affect the columns.
fn table_of(class: Sequence, timed: Timetable) -> Text {
  proved require timed.entries.size == class.cues.size

  // Every line of the table is printed as it would be without headings, and nothing is added but
  // each heading above its first pose.
  claim if class.sections.is_empty() {
    result == unicode.format_table(rows_of(class, timed), alignments)
  } else {
    result.bytes == with_headings(
      unicode.format_table(rows_of(class, timed), alignments).lines(),
      class,
      timed,
    )
  }

  rows = unicode.format_table(rows_of(class, timed), alignments)
  if class.sections.is_empty() { return rows }

  lines = rows.lines()
  var text = "", next = 0
  for at, line in lines {
    invariant text.bytes == with_headings(lines[..at], class, timed)
    invariant every index, section in class.sections {
      (index < next) == (section.start.cues < at - 1)
    }

    // The first line has the columns' titles.
    if class.sections.get(next) is some(section) and section.start.cues == at - 1 {
      text.add(heading_lines(class, timed, next))
      next += 1
    }

    text.add(line)
    text.add("\n")
  }

  text
}

fn heading_lines(class: Sequence, timed: Timetable, at: Size) -> Text {
  proved require timed.entries.size == class.cues.size
  claim result.bytes == heading_wording(class, timed, at)

  section = class.sections[at]
  end = class.sections.get(at + 1)?.start else class.end()
  lasts = timed.time_after(end.cues) - timed.time_after(section.start.cues)
  gap = if section.start.cues == 0 { "" } else { "\n" }
  "{gap}== {poses.as_printed(section.heading.name)} (lasts {clock.text(lasts)})\n"
}

fn rows_of(class: Sequence, timed: Timetable) -> List<List<Text>> {
  // Between the titles and the end, there's a row for each entry, and nothing else.
  claim result.size == timed.entries.size + 2
  claim every at, entry in timed.entries {
    class.steps.get(entry.cue.step) is some(step) and shows(result[at + 1], entry, step)
  }

  claim result.last() is some([time, "End"]) and time == as_clock(timed.end)

  var rows: List<List<Text>> = [["Start", "Pose", "Side", "Breaths", "Limits"]]
  for entry in timed.entries { rows.push(row(entry, class.steps[entry.cue.step])) }
  rows.push([clock.text(timed.end), "End"])
  rows
}

fn row(entry: Entry, step: Step) -> List<Text> {
  claim shows(result, entry, step)

  side = entry.cue.side?.name else ""
  limits = step.limits
  range = if limits.is_adjustable() { "{limits.shortest}-{limits.longest}" } else { "" }
  mark = if entry.abrupt is some(move) { "! abrupt: {move.text}" } else { "" }
  [clock.text(entry.start), step.pose.name, side, "{entry.breaths}", range, mark]
}

// This is empty unless a row misses its single time.
fn rounded_line(timed: Timetable) -> Text {
  claim result.bytes == rounded_wording(timed)

  var count = 0, written: i128 = 0, held: i128 = 0
  for at, entry in timed.entries {
    invariant Rounding { count, written, held } == rounding_in(timed.entries[..at], timed.breath)

    time = entry.cue.single_time else continue
    lasts = i128(entry.breaths) * timed.breath
    if lasts == time { continue }
    count += 1
    written += time
    held += lasts
  }

  if count == 0 { return "" }
  holds = if count == 1 { "hold" } else { "holds" }
  "Rounded to whole breaths: {count} {holds}, "
    + "from {clock.text(written)} to {clock.text(held)} in all.\n"
}

fn off_time_lines(class: Sequence, timed: Timetable) -> Text {
  // Each section that misses its time by a breath or more has one line, in order and with its true
  // start, and no other section has any.
  claim result.bytes == class.sections.flat_map(section => off_time_wording(section, timed))

  var lines = ""
  for section in class.sections { lines.add(off_time_line(section, timed)) }
  lines
}

// This is empty unless the section misses a time by a breath or more.
fn off_time_line(section: Section, timed: Timetable) -> Text {
  claim result.bytes == off_time_wording(section, timed)

  wanted = section.heading.wanted else return ""
  start = timed.time_after(section.start.cues)
  miss = (start - wanted).abs()
  if miss < timed.breath { return "" }
  name = poses.as_printed(section.heading.name)
  way = if start < wanted { "before" } else { "after" }
  "Off time: {name} starts at {clock.text(start)}, "
    + "{clock.text(miss)} {way} the {clock.text(wanted)} you asked for.\n"
}

fn uneven_lines(class: Sequence, entries: [Entry]) -> Text {
  proved require timetable.has_every_cue(class, entries)

  // Each uneven pose has one line, in order and with its true totals, and no other pose has any.
  spec names = sides.names_with_sides(class, entries)
  claim result.bytes == names.flat_map(name => uneven_wording(name, class, entries))

  by_name = sides.totals_by_name(class, entries)
  var lines = ""
  for at, (name, totals) in by_name.into_list() {
    invariant lines.bytes == names[..at].flat_map(done => uneven_wording(done, class, entries))

    prove name == names[at]
    line = uneven_line(name, totals)
    prove line.bytes == uneven_wording(name, class, entries)
    lines.add(line)
  }

  lines
}

// This is empty if the sides are even.
fn uneven_line(name: Str, totals: Totals) -> Text {
  if totals.right == totals.left { return "" }
  breaths = if totals.right == 1 { "breath" } else { "breaths" }
  "Uneven sides: {name} has {totals.right} {breaths} on the right and {totals.left} on the left.\n"
}

pub fn summary(class: Sequence, timed: Timetable) -> Text {
  // An overrun is always reported, with its size, and so is spare time.
  claim if timed.end > timed.length {
    result.bytes.starts_with("OVERRUN: " + as_clock(timed.end - timed.length) + " ")
  } else if timed.end < timed.length {
    result.bytes.starts_with("Leaves " + as_clock(timed.length - timed.end) + " ")
  } else {
    result.starts_with("Fills ")
  }

  the_class = "the {clock.text(timed.length)} class"
  match timed.outcome() {
    :exact => "Fills {the_class} exactly."
    :early(seconds) => {
      leaves = "Leaves {clock.text(seconds)} of {the_class} spare"
      if is_spare_for_shared_counts(seconds, class, timed) {
        "{leaves}, so that repeated poses keep the same count."
      } else {
        "{leaves}. No holds within your limits come closer."
      }
    }
    :over(seconds) =>
      "OVERRUN: {clock.text(seconds)} longer than {the_class}, with every hold at its shortest."
  }
}

// If there's time for another breath, and a row's limits would let it take one, then all that stops
// the row is the others that share its count.
fn is_spare_for_shared_counts(spare: Int, class: Sequence, timed: Timetable) -> Bool {
  spare >= timed.breath
    and timed.entries.any(entry => entry.breaths < class.steps[entry.cue.step].limits.longest)
}
