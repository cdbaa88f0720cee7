// Gives each cue its breaths and its start. Times are in seconds from the start of the class.
import ./fitting { Hold, Uses }
import ./holds { Breaths }
import ./poses { Level }
import ./sequence { Cue, Sequence }

pub type BreathSeconds = Int where it >= 1, "has to be at least 1"

pub table Abrupt | text: Str {
  down           | "standing to floor"
  up             | "floor to standing"
}

table abrupt_move(before: Level, after: Level) -> Abrupt? {
  :standing | :floor    => :down
  :floor    | :standing => :up
  _         | _         => none
}

// `abrupt` is about the move into this pose.
pub data Entry { cue: Cue, start: Int, breaths: Breaths, abrupt: Abrupt? }

// `end` is when the last pose ends, and `length` is when the class is meant to.
pub data Timetable { entries: List<Entry>, end: Int, length: Size }

pub type Outcome = exact | early(seconds: Int) | over(seconds: Int)

// The class's seconds don't fit in an Int.
pub data TooLong {}

pub fn plan(class: Sequence, length: Size, breath: BreathSeconds) -> Timetable {
  chosen = fitting.fit(holds_of(class), length / breath)
  var entries = List<Entry>(), clock = 0
  for at, cue in class.cues {
    breaths = chosen[cue.step]
    abrupt = if at == 0 { none } else { abrupt_move(class.level_at(at - 1), class.level_at(at)) }
    entries.push(Entry { cue, start: clock, breaths, abrupt })
    clock = Int.of(i128(breaths) * breath + clock) else fail TooLong {}
  }

  Timetable { entries, end: clock, length }
}

fn holds_of(class: Sequence) -> List<Hold> {
  var uses = List.filled(class.steps.size, 0)
  for cue in class.cues { uses[cue.step] += 1 }
  List.filled_by(uses.size, at => Hold { limits: class.steps[at].limits, uses: Uses(uses[at]) })
}

pub fn Timetable.outcome(self) -> Outcome {
  if @end > @length { return :over(@end - @length) }
  if @end < @length { :early(@length - @end) } else { :exact }
}
