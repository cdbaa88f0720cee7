// Gives each cue its breaths and its start. Times are in seconds from the start of the class.
part timetable_parts_proofs, timetable_proofs

import ./fitting { Goal, Hold, Uses }
import ./holds { BreathSeconds, Breaths }
import ./poses { Level }
import ./sequence { Cue, Place, Section, Sequence }

pub table Abrupt | text: Str {
  down           | "standing to floor"
  up             | "floor to standing"
}

table abrupt_move(before: Level, after: Level) -> Abrupt? {
  :standing | :floor    => :down
  :floor    | :standing => :up
  _         | _         => none
}

// `abrupt` is about the move into this pose.
pub data Entry { cue: Cue, start: Int, breaths: Breaths, abrupt: Abrupt? }

// `end` is when the last pose ends, and `length` is when the class is meant to.
pub data Timetable { entries: List<Entry>, end: Int, length: Size, breath: BreathSeconds }

pub type Outcome = exact | early(seconds: Int) | over(seconds: Int)

// The class's seconds don't fit in an Int.
pub data TooLong {}

pub fn plan(class: Sequence, length: Size, breath: BreathSeconds) -> Timetable {
  claim if succeeds {
    has_every_cue(class, result.entries)
      and keeps_limits(class, result.entries)
      and has_shared_counts(result.entries)
      and has_even_sides(class, result.entries)
      and runs_back_to_back(result.entries, breath, result.end)
      and marks_abrupt_moves(class, result.entries)
      and result.length == length
      and result.breath == breath
  }

  // If any choice of breaths would fit, the class doesn't run over, and it's at least as full.
  claim every choice: [Int] {
    if is_allowed(class, choice) and breaths_in(class.cues, choice) * breath <= length {
      succeeds and breaths_in(class.cues, choice) * breath <= result.end <= length
    }
  }

  // No choice that's as full starts the timed sections nearer to their times, taking them in order.
  // None that gives a part the same total keeps its holds nearer to their shares. Within a
  // part, holds with the same limits and equally many rows differ by a breath at most.
  claim if succeeds {
    any chosen: [Int] {
      follows(result.entries, chosen)
        and has_nearest_starts(class, chosen, breath)
        and is_in_proportion(class, chosen)
        and are_like_holds_equalized(class, chosen)
    }
  }

  // An overrun is as small as it can be, and it's only refused if it can't be counted.
  spec shortest = class.steps.map(step => step.limits.shortest)
  claim if succeeds and result.end > length {
    result.end == breaths_in(class.cues, shortest) * breath
  }

  claim fails == (breaths_in(class.cues, shortest) * breath > Int.max_value())

  holds = holds_of(class)
  goals = goals_of(class)
  proof goals_are_in_order(class, holds, goals)
  chosen = fitting.fit_parts(holds, length / breath, goals, breath)
  proof fitted_to_class(class, holds, chosen, length, breath)
  proof on_time_in_class(class, holds, goals, chosen, breath)
  proof in_proportion_to_class(class, holds, goals, chosen)
  proof equalized_in_class(class, holds, goals, chosen)
  var entries = List<Entry>(), clock = 0
  for at, cue in class.cues {
    invariant entries.size == at and clock == breaths_in(class.cues[..at], chosen) * breath
    invariant every done, entry in entries {
      entry.cue == class.cues[done] and entry.breaths == chosen[entry.cue.step]
    }

    proof one_more_cue(class.cues, chosen, at, breath)
    breaths = chosen[cue.step]
    abrupt = if at == 0 { none } else { abrupt_move(class.level_at(at - 1), class.level_at(at)) }
    entries.push(Entry { cue, start: clock, breaths, abrupt })
    clock = Int.of(i128(breaths) * breath + clock) else fail TooLong {}
  }

  prove follows(entries, chosen)
  Timetable { entries, end: clock, length, breath }
}

// The memory that `plan` needs for fitting grows with this.
pub fn breaths_to_share(class: Sequence, length: Size, breath: BreathSeconds) -> Size {
  fitting.breaths_to_share(holds_of(class), length / breath)
}

fn holds_of(class: Sequence) -> List<Hold> {
  claim are_holds_of(class, result)

  var uses = List.filled(class.steps.size, 0)
  for at, cue in class.cues {
    invariant every step, count in uses { count == uses_of(class.cues[..at], step) }

    uses[cue.step] += 1
  }

  List.filled_by(uses.size, at => Hold { limits: class.steps[at].limits, uses: Uses(uses[at]) })
}

fn goals_of(class: Sequence) -> List<Goal> {
  claim are_goals_of(with_times(class.sections), result)

  var goals = List<Goal>()
  for at, section in class.sections {
    invariant are_goals_of(with_times(class.sections[..at]), goals)

    seconds = section.heading.wanted else continue
    goals.push(Goal { first_hold: section.start.steps, seconds })
  }

  goals
}

// When the first `cues` cues have been done.
pub fn Timetable.time_after(self, cues: Size) -> Int {
  if cues == @entries.size { @end } else { @entries[cues].start }
}

pub fn Timetable.outcome(self) -> Outcome {
  claim match result {
    :exact => @end == @length
    :early(seconds) => seconds > 0 and @end + seconds == @length
    :over(seconds) => seconds > 0 and @end == @length + seconds
  }

  if @end > @length { return :over(@end - @length) }
  if @end < @length { :early(@length - @end) } else { :exact }
}
