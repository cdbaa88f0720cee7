// A slow, plain version of the whole program, for tests on drawn classes. It starts from the shape
// of a class and not from its text, and uses none of the program's code.

// Some poses share a title, since sides are added up by that.
pub table Asana | abbreviation: Str | title: Str   | level: Str | has_sides: Bool {
  mountain      | "TAD"             | "Mountain"   | "standing" | false
  warrior       | "W2"              | "Warrior II" | "standing" | true
  lunge         | "3LD"             | "Low Lunge"  | "between"  | true
  dog           | "DD"              | "Dog"        | "between"  | false
  pigeon        | "PIG"             | "Pigeon"     | "floor"    | true
  kneeling      | "KW2"             | "Warrior II" | "between"  | true
  both_legs     | "PIG2"            | "Pigeon"     | "floor"    | false
  corpse        | "ŚAV"             | "Śavāsana"   | "floor"    | false
}

// Every pose has the same usual hold, so that it sometimes equals one that's written out.
pub fn pose_list(spelling: Spelling = Spelling {}) -> Text {
  Asana.all
    .map(asana => {
      sided = if asana.has_sides { "sided" } else { "" }
      "{asana.abbreviation} | {asana.title} | {asana.level} | {sided} | {spelling.same}"
    })
    .join("\n")
}

pub table Hold | written: Str | shortest: Int | longest: Int {
  usual        | ""           | 2             | 4
  same         | "2-4"        | 2             | 4
  wider        | "2–9"        | 2             | 9
  brief        | "1"          | 1             | 1
  long         | "12"         | 12            | 12
  widest       | "5-40"       | 5             | 40
}

// A test can have other text written for two of the holds. `same` is the pose list's usual hold
// too. The rows still have the limits above.
pub data Spelling { same: Text = Hold.same.written, widest: Text = Hold.widest.written }

fn Spelling.of(self, hold: Hold) -> Text {
  match hold {
    :same => @same
    :widest => @widest
    :usual | :wider | :brief | :long => hold.written
  }
}

pub table Gap | written: Str {
  space       | " "
  comma       | ","
  line        | "\n"
  comment     | " # DD 5 ) ~\r\n"
}

pub type Mark = once | twice | thrice | other_side

pub data Written { asana: Asana, is_left: Bool, hold: Hold, is_side_last: Bool, gap: Gap }
pub type Passage = pose(Written, List<Mark>) | bracket(Passage, List<Passage>, List<Mark>)

// Rows with the same `count_name` have to be held equally long.
pub data Row { asana: Asana, side: Text, hold: Hold, count_name: Text }

pub data Class { shorthand: Text = "", rows: List<Row> = [] }

// Marks multiply, so they're left off once a passage is this long.
const max_marked_rows = 12

// `path` is different for each passage in the class.
pub fn written_out(passage: Passage, path: Str = "", spelling: Spelling = Spelling {}) -> Class {
  match passage {
    :pose(written, marks) => with_marks(one_pose(written, path, spelling), marks, written.gap)
    :bracket(first, rest, marks) => {
      var class = written_out(first, "{path}.", spelling)
      for at, inner in rest {
        next = written_out(inner, "{path}.{at}", spelling)
        class.shorthand.add(next.shorthand)
        class.rows.extend(next.rows)
      }

      with_marks(Class { ..class, shorthand: "({class.shorthand})" }, marks, :space)
    }
  }
}

fn one_pose(written: Written, path: Str, spelling: Spelling) -> Class {
  (asana, hold) = (written.asana, written.hold)
  (letter, side) = if not asana.has_sides {
    ("", "")
  } else if written.is_left {
    ("L", "left")
  } else {
    ("r", "right")
  }

  spelled = spelling.of(hold)
  details = if written.is_side_last { "{spelled} {letter}" } else { "{letter} {spelled}" }
  count_name = if asana.has_sides {
    "{asana.abbreviation} {hold.shortest}-{hold.longest}"
  } else {
    "at {path}"
  }

  Class {
    shorthand: "{asana.abbreviation} {details}",
    rows: [Row { asana, side, hold, count_name }],
  }
}

fn with_marks(take class: Class, marks: [Mark], gap: Gap) -> Class {
  for mark in marks.first_items(3) {
    rows = copy class.rows
    if rows.size > max_marked_rows { break }
    match mark {
      :once => class.shorthand.add(" x1")
      :twice => class = Class { shorthand: "{class.shorthand} X2", rows: rows + rows }
      :thrice => class = Class { shorthand: "{class.shorthand} ×3", rows: rows + rows + rows }
      // The program refuses any other ~ as a slip.
      :other_side => if rows.any(row => row.asana.has_sides)
          and not class.shorthand.ends_with("~") {
        class.shorthand.add("~")
        class.rows.extend(rows.map(row => Row { ..row, side: other_side(row.side) }))
      }
    }
  }

  class.shorthand.add(gap.written)
  class
}

table other_side(side: Str) -> Str {
  "left"  => "right"
  "right" => "left"
  else    => ""
}

// A heading above a row. `wanted` is in seconds from the start.
pub data Heading { row: Int, name: Text, wanted: Int? }

fn possible_totals(rows: [Row]) -> Set<Int> {
  var totals = Set.of([0])
  for _, alike in rows.group_by(row => copy row.count_name) {
    var next = Set<Int>()
    for total in totals {
      for breaths in alike[0].hold.shortest..=alike[0].hold.longest {
        next.add(total + breaths * alike.size)
      }
    }

    totals = next
  }

  totals
}

// Returns the most breaths that fit the budget, or else the fewest that the class can take.
pub fn best_total(rows: [Row], budget: Int) -> Int {
  possible = possible_totals(rows).keys().sorted()
  possible.last_where(total => total <= budget) else possible[0]
}

// Returns each timed heading's row, with the breaths that should come before it.
pub fn best_starts(rows: [Row], headings: [Heading], total: Int, breath: Int) -> List<(Int, Int)> {
  var starts = List<(Int, Int)>()
  for heading in headings {
    wanted = heading.wanted else continue
    (from, before) = starts.last() else (0, 0)
    later = possible_totals(rows[heading.row..])
    nearest = possible_totals(rows[from..heading.row])
      .map(own => before + own)
      .filter(start => later.has(total - start))
      .sorted_by(start => ((start * breath - wanted).abs(), start))
    starts.push((heading.row, nearest[0]))
  }

  starts
}

// Holds are alike if they're in one part, with the same limits and equally many rows.
pub fn widest_gap_between_like_holds(rows: [Row], breaths: [Int], headings: [Heading]) -> Int {
  alike = List
    .filled_by(rows.size, at => at)
    .group_by(
      at => (
        headings.count(heading => heading.wanted is not none and heading.row <= at),
        rows[at].hold.shortest,
        rows[at].hold.longest,
        rows.count(row => row.count_name == rows[at].count_name),
      )
    )

  var widest = 0
  for _, places in alike {
    counts = places.map(at => breaths[at]).sorted()
    widest = max(widest, counts[counts.size - 1] - counts[0])
  }

  widest
}

pub fn clock(seconds: Int) -> Text { "{seconds / 60}:{seconds % 60 / 10}{seconds % 10}" }

// A hold from `least` to `most` seconds, as the teacher would write it by the clock and in breaths.
// A range that has no whole count is a mistake, and then any count can stand in for it.
// A single time has its seconds, as written and as held.
pub data Timed {
  by_clock: Text,
  in_breaths: Text,
  is_mistake: Bool = false,
  seconds: (Int, Int)? = none,
}

pub fn both_ways(least: Int, most: Int, breath: Int) -> Timed {
  counts = List.filled_by(most + 1, at => at + 1)
  if least == most {
    nearest = counts.sorted_by(count => (count * breath - least).abs())[0]
    return Timed {
      by_clock: clock(least),
      in_breaths: "{nearest}",
      seconds: (least, nearest * breath),
    }
  }

  by_clock = "{clock(least)}-{clock(most)}"
  within = counts.filter(count => least <= count * breath <= most)
  if within.is_empty() { return Timed { by_clock, in_breaths: "1", is_mistake: true } }
  Timed { by_clock, in_breaths: "{within[0]}-{within[within.size - 1]}" }
}

// `holds` has one for each row that's written as a time.
pub fn rounded_line(holds: [Timed]) -> Text {
  missed = holds.filter_map(hold => hold.seconds).filter(((written, held)) => written != held)
  if missed.is_empty() { return "" }
  count = if missed.size == 1 { "1 hold" } else { "{missed.size} holds" }
  (from, to) = (clock(missed.sum(seconds => seconds.0)), clock(missed.sum(seconds => seconds.1)))
  "Rounded to whole breaths: {count}, from {from} to {to} in all.\n"
}

pub fn last_line(rows: [Row], end: Int, breath: Int, minutes: Int) -> Text {
  spare = minutes * 60 - end
  end_by_limits_alone = min(rows.sum(row => row.hold.longest), minutes * 60 / breath) * breath
  if spare == 0 {
    "Fills the {minutes}:00 class exactly.\n"
  } else if end < end_by_limits_alone {
    "Leaves {clock(spare)} of the {minutes}:00 class spare, so that repeated poses keep the same count.\n"
  } else if spare > 0 {
    "Leaves {clock(spare)} of the {minutes}:00 class spare. No holds within your limits come closer.\n"
  } else {
    "OVERRUN: {clock(-spare)} longer than the {minutes}:00 class, with every hold at its shortest.\n"
  }
}

pub fn sheet(rows: [Row], breaths: [Int], breath: Int, minutes: Int, headings: [Heading]) -> Text {
  var cells: List<List<Text>> = [["Start", "Pose", "Side", "Breaths", "Limits", ""]]
  var time = 0, level_before: Str = "between"
  for at, row in rows {
    (hold, level) = (row.hold, row.asana.level)
    limits = if hold.shortest == hold.longest { "" } else { "{hold.shortest}-{hold.longest}" }
    is_abrupt = level != level_before and level != "between" and level_before != "between"
    mark = if is_abrupt { "! abrupt: {level_before} to {level}" } else { "" }
    cells.push([clock(time), row.asana.title, row.side, "{breaths[at]}", limits, mark])
    time += breaths[at] * breath
    level_before = level
  }

  cells.push([clock(time), "End", "", "", "", ""])
  var lines = in_columns(cells).lines().map(line => "{line}\n"), end = rows.size
  for heading in reverse headings {
    lasts = breaths[heading.row..end].sum() * breath
    lines.insert(heading.row + 1, "== {heading.name} (lasts {clock(lasts)})\n")
    if heading.row > 0 { lines.insert(heading.row + 1, "\n") }
    end = heading.row
  }

  below = off_time_lines(headings, breaths, breath) + uneven_lines(rows, breaths)
  "{lines.join("")}\n{below}{last_line(rows, time, breath, minutes)}"
}

fn off_time_lines(headings: [Heading], breaths: [Int], breath: Int) -> Text {
  var text = ""
  for heading in headings {
    wanted = heading.wanted else continue
    start = breaths[..heading.row].sum() * breath
    starts = "Off time: {heading.name} starts at {clock(start)}"
    asked = "the {clock(wanted)} you asked for.\n"
    if start + breath <= wanted { text.add("{starts}, {clock(wanted - start)} before {asked}") }
    if start - breath >= wanted { text.add("{starts}, {clock(start - wanted)} after {asked}") }
  }

  text
}

fn uneven_lines(rows: [Row], breaths: [Int]) -> Text {
  var titles = List<Text>(), text = ""
  for row in rows {
    if row.side != "" { titles.push_unique(row.asana.title) }
  }

  for title in titles {
    var right = 0, left = 0
    for at, row in rows {
      if row.asana.title == title and row.side == "right" { right += breaths[at] }
      if row.asana.title == title and row.side == "left" { left += breaths[at] }
    }

    if right == left { continue }
    on_right = if right == 1 { "1 breath" } else { "{right} breaths" }
    text.add("Uneven sides: {title} has {on_right} on the right and {left} on the left.\n")
  }

  text
}

// The start and the breaths are aligned to the right.
fn in_columns(cells: [List<Text>]) -> Text {
  widths = List.filled_by(6, column => cells.map(row => row[column].char_count()).max() else 0)
  var text = ""
  for row in cells {
    padded = List.filled_by(6, column => {
      padding = " ".repeat(widths[column] - row[column].char_count())
      if column == 0 or column == 3 { "{padding}{row[column]}" } else { "{row[column]}{padding}" }
    })

    text.add("{padded.join("  ").trim_end()}\n")
  }

  text
}
