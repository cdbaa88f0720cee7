// The terms of the timetable's claims, and the lemmas behind them. None of this runs.
part of timetable

pub spec fn has_every_cue(class: Sequence, entries: [Entry]) -> Bool {
  entries.size == class.cues.size and every at, entry in entries { entry.cue == class.cues[at] }
}

spec fn keeps_limits(class: Sequence, entries: [Entry]) -> Bool {
  every entry in entries {
    class.steps.get(entry.cue.step) is some(step)
      and step.limits.shortest <= entry.breaths <= step.limits.longest
  }
}

// Both sides and all rounds of a step are held equally long.
spec fn has_shared_counts(entries: [Entry]) -> Bool {
  every a in entries {
    every b in entries {
      if a.cue.step == b.cue.step { a.breaths == b.breaths }
    }
  }
}

// A pose with sides is held equally long wherever it has the same limits in one part, even if the
// teacher wrote each side out by hand.
pub spec fn has_even_sides(class: Sequence, entries: [Entry]) -> Bool {
  every a in entries {
    every b in entries {
      if a.cue.side is not none and class.steps.get(a.cue.step) == class.steps.get(b.cue.step) {
        a.breaths == b.breaths
      }
    }
  }
}

spec fn entry_start_time(entries: [Entry], breath: Int, at: Int) -> Int {
  if entries.get(at - 1) is some(before) { before.start + before.breaths * breath } else { 0 }
}

spec fn runs_back_to_back(entries: [Entry], breath: Int, end: Int) -> Bool {
  end == entry_start_time(entries, breath, entries.size)
    and every at, entry in entries { entry.start == entry_start_time(entries, breath, at) }
}

spec fn has_level(class: Sequence, at: Int, level: Level) -> Bool {
  class.cues.get(at) is some(cue)
    and class.steps.get(cue.step) is some(step)
    and step.pose.level == level
}

spec fn marks_abrupt_moves(class: Sequence, entries: [Entry]) -> Bool {
  every at, entry in entries {
    (entry.abrupt == :down)
        == (has_level(class, at - 1, :standing) and has_level(class, at, :floor))
      and (entry.abrupt == :up)
        == (has_level(class, at - 1, :floor) and has_level(class, at, :standing))
  }
}

// A choice gives each step its breaths.
spec fn is_allowed(class: Sequence, choice: [Int]) -> Bool {
  choice.size == class.steps.size
    and every at, step in class.steps { step.limits.shortest <= choice[at] <= step.limits.longest }
}

spec fn breaths_in(cues: [Cue], choice: [Int]) -> Int {
  cues.sum(cue => choice.get(cue.step) else 0)
}

spec fn follows(entries: [Entry], choice: [Int]) -> Bool {
  every entry in entries { choice.get(entry.cue.step) == entry.breaths }
}

spec fn breaths_before(class: Sequence, choice: [Int], place: Place) -> Int {
  breaths_in(class.cues[..min(place.cues, class.cues.size)], choice)
}

spec fn with_times(sections: [Section]) -> [Section] {
  sections.filter(section => section.heading.wanted is not none)
}

// Wherever `other` starts all the earlier timed sections as `chosen` does, it starts the next no
// nearer to its time.
spec fn starts_as_near(class: Sequence, chosen: [Int], other: [Int], breath: Int) -> Bool {
  timed = with_times(class.sections)
  every at, section in timed {
    if section.heading.wanted is some(wanted) and every before in 0..at {
      breaths_before(class, other, timed[before].start)
        == breaths_before(class, chosen, timed[before].start)
    } {
      fitting.is_as_near(
        breaths_before(class, chosen, section.start) * breath,
        breaths_before(class, other, section.start) * breath,
        wanted,
      )
    }
  }
}

spec fn has_nearest_starts(class: Sequence, chosen: [Int], breath: Int) -> Bool {
  every other: [Int] {
    if is_allowed(class, other)
        and breaths_in(class.cues, other) == breaths_in(class.cues, chosen) {
      starts_as_near(class, chosen, other, breath)
    }
  }
}

// Where a part begins. Part 0 is the one before any timed section, so with none it's the whole
// class.
spec fn border(class: Sequence, at: Int) -> Place {
  if at <= 0 { return Place { cues: 0, steps: 0 } }
  with_times(class.sections).get(at - 1)?.start else class.end()
}

spec fn breaths_between(class: Sequence, choice: [Int], from: Place, to: Place) -> Int {
  breaths_before(class, choice, to) - breaths_before(class, choice, from)
}

spec fn are_near_shares(
  class: Sequence,
  choice: [Int],
  from: Place,
  to: Place,
  distance: Int,
) -> Bool {
  spec least = breaths_between(class, class.steps.map(step => step.limits.shortest), from, to)
  spec most = breaths_between(class, class.steps.map(step => step.limits.longest), from, to)
  spec gained = breaths_between(class, choice, from, to) - least
  choice.size == class.steps.size and every at, step in class.steps {
    if from.steps <= at < to.steps {
      fitting.is_near_share(step.limits, choice[at], gained, most - least, distance)
    }
  }
}

spec fn is_part_in_proportion(class: Sequence, chosen: [Int], from: Place, to: Place) -> Bool {
  every other: [Int] {
    every distance: Breaths {
      if is_allowed(class, other)
          and breaths_between(class, other, from, to) == breaths_between(class, chosen, from, to)
          and are_near_shares(class, other, from, to, distance) {
        are_near_shares(class, chosen, from, to, distance)
      }
    }
  }
}

spec fn is_in_proportion(class: Sequence, chosen: [Int]) -> Bool {
  every at in 0..with_times(class.sections).size + 1 {
    is_part_in_proportion(class, chosen, border(class, at), border(class, at + 1))
  }
}

spec fn is_part_equalized(class: Sequence, chosen: [Int], from: Place, to: Place) -> Bool {
  chosen.size == class.steps.size and every a, first in class.steps {
    every b, second in class.steps {
      if from.steps <= a < to.steps
          and from.steps <= b < to.steps
          and first.limits == second.limits
          and uses_of(class.cues, a) == uses_of(class.cues, b) {
        chosen[a] <= chosen[b] + 1
      }
    }
  }
}

spec fn are_like_holds_equalized(class: Sequence, chosen: [Int]) -> Bool {
  every at in 0..with_times(class.sections).size + 1 {
    is_part_equalized(class, chosen, border(class, at), border(class, at + 1))
  }
}

spec fn uses_of(cues: [Cue], step: Int) -> Int { cues.count(cue => cue.step == step) }

spec fn are_holds_of(class: Sequence, holds: [Hold]) -> Bool {
  holds.size == class.steps.size and every at, hold in holds {
    hold.limits == class.steps[at].limits and hold.uses == uses_of(class.cues, at)
  }
}

proof fn one_more_cue(cues: [Cue], choice: [Int], at: Int, breath: Int) {
  require 0 <= at < cues.size,
    cues[at].step < choice.size,
    breath >= 1,
    every breaths in choice { breaths >= 1 }
  claim breaths_in(cues[..at + 1], choice) * breath
    == breaths_in(cues[..at], choice) * breath + choice[cues[at].step] * breath
  claim breaths_in(cues[..at + 1], choice) * breath <= breaths_in(cues, choice) * breath
}

spec fn breaths_of_step(cues: [Cue], choice: [Int], step: Int) -> Int {
  uses_of(cues, step) * (choice.get(step) else 0)
}

// Adding up cue by cue gives the same as adding up step by step.
proof fn sum_by_steps(cues: [Cue], choice: [Int]) {
  require every cue in cues { cue.step < choice.size }

  spec steps = range_list(0, choice.size)
  claim breaths_in(cues, choice) == steps.sum(step => breaths_of_step(cues, choice, step))
  if cues.last() is some(last) {
    spec earlier = cues[..cues.size - 1]
    sum_by_steps(earlier, choice)

    sum_differs_at(
      steps,
      last.step,
      step => breaths_of_step(earlier, choice, step),
      step => breaths_of_step(cues, choice, step),
    )
  }
}

proof fn same_total(class: Sequence, holds: [Hold], choice: [Int]) {
  require are_holds_of(class, holds), choice.size == holds.size
  claim breaths_in(class.cues, choice) == fitting.taken(holds, choice)

  sum_by_steps(class.cues, choice)
}

// Carries what fitting claims about breaths over to the class's seconds.
proof fn fitted_to_class(class: Sequence, holds: [Hold], chosen: [Int], length: Size, breath: Int) {
  require breath >= 1, are_holds_of(class, holds), fitting.is_within_limits(holds, chosen)
  require fitting.is_fullest(holds, chosen, length / breath)
  require if fitting.taken(holds, chosen) > length / breath { fitting.is_shortest(holds, chosen) }

  spec shortest = class.steps.map(step => step.limits.shortest)
  spec end = breaths_in(class.cues, chosen) * breath
  claim breaths_in(class.cues, shortest) * breath <= end
  claim if end > length { end == breaths_in(class.cues, shortest) * breath }
  claim every choice: [Int] {
    if is_allowed(class, choice) and breaths_in(class.cues, choice) * breath <= length {
      breaths_in(class.cues, choice) * breath <= end <= length
    }
  }

  same_total(class, holds, chosen)
  shortest_is_least(class, chosen, breath)
}

proof fn shortest_is_least(class: Sequence, choice: [Int], breath: Int) {
  require breath >= 1, is_allowed(class, choice)

  spec shortest = class.steps.map(step => step.limits.shortest)
  claim breaths_in(class.cues, shortest) * breath <= breaths_in(class.cues, choice) * breath
}
