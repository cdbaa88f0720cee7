// Writes a timetable out for the teacher to read.
import unicode
import ./sequence { Sequence, Step }
import ./timetable { Entry, Timetable }

pub fn render(class: Sequence, timed: Timetable) -> Text {
  var rows: List<List<Text>> = [["Start", "Pose", "Side", "Breaths", "Limits"]]
  for entry in timed.entries { rows.push(row(entry, class.steps[entry.cue.step])) }
  rows.push([clock(timed.end), "End"])
  "{unicode.format_table(rows, [:right, :left, :left, :right])}\n{summary(timed)}\n"
}

fn row(entry: Entry, step: Step) -> List<Text> {
  side = entry.cue.side?.name else ""
  limits = step.limits
  range = if limits.is_adjustable() { "{limits.shortest}-{limits.longest}" } else { "" }
  mark = if entry.abrupt is some(move) { "! abrupt: {move.text}" } else { "" }
  [clock(entry.start), step.pose.name, side, "{entry.breaths}", range, mark]
}

pub fn summary(timed: Timetable) -> Text {
  class = "the {clock(timed.length)} class"
  match timed.outcome() {
    :exact => "Fills {class} exactly."
    :early(seconds) =>
      "Leaves {clock(seconds)} of {class} spare. No holds within your limits come closer."
    :over(seconds) =>
      "OVERRUN: {clock(seconds)} longer than {class}, with every hold at its shortest."
  }
}

// Minutes go on past 59, as they do when people speak of a 75-minute class.
fn clock(seconds: Int) -> Text { "{seconds / 60}:{(seconds % 60).zero_pad(2)}" }
