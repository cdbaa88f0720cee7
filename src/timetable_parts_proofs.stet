// Carries what fitting claims about parts over to the class's sections. None of this runs.
part of timetable

spec fn are_goals_of(timed: [Section], goals: [Goal]) -> Bool {
  goals.size == timed.size and every at, goal in goals {
    goal.first_hold == timed[at].start.steps and timed[at].heading.wanted == goal.seconds
  }
}

// The cues before this place are just those of the steps before it.
spec fn is_clean_cut(class: Sequence, place: Place) -> Bool {
  place.cues <= class.cues.size
    and place.steps <= class.steps.size
    and every at, cue in class.cues { (at < place.cues) == (cue.step < place.steps) }
}

proof fn goals_are_in_order(class: Sequence, holds: [Hold], goals: [Goal]) {
  require holds.size == class.steps.size, are_goals_of(with_times(class.sections), goals)
  claim fitting.are_in_order(holds, goals)
}

proof fn same_start(class: Sequence, holds: [Hold], choice: [Int], place: Place) {
  require are_holds_of(class, holds), choice.size == holds.size, is_clean_cut(class, place)
  claim breaths_before(class, choice, place) == fitting.taken_by_first(holds, choice, place.steps)

  spec cues = class.cues[..place.cues]
  spec first = choice[..place.steps]
  sum_by_steps(cues, first)
  prove breaths_in(cues, first) == breaths_in(cues, choice)
  prove every step in 0..place.steps {
    breaths_of_step(cues, first, step) == fitting.taken_by(holds, choice, step)
  }
}

proof fn on_time_in_class(
  class: Sequence,
  holds: [Hold],
  goals: [Goal],
  chosen: [Int],
  breath: Int,
) {
  spec timed = with_times(class.sections)

  require are_holds_of(class, holds), are_goals_of(timed, goals), chosen.size == holds.size
  require fitting.has_nearest_starts(holds, chosen, goals, breath)

  claim has_nearest_starts(class, chosen, breath)

  same_starts(class, holds, goals, chosen)
  prove every other: [Int] {
    if is_allowed(class, other)
        and breaths_in(class.cues, other) == breaths_in(class.cues, chosen) {
      starts_as_near(class, chosen, other, breath)
    }
  } by {
    same_starts(class, holds, goals, other)
    prove fitting.starts_as_near(holds, chosen, other, goals, breath)
  }
}

proof fn same_starts(class: Sequence, holds: [Hold], goals: [Goal], choice: [Int]) {
  spec timed = with_times(class.sections)

  require are_holds_of(class, holds), are_goals_of(timed, goals), choice.size == holds.size

  claim breaths_in(class.cues, choice) == fitting.taken(holds, choice)
  claim every at in 0..timed.size {
    breaths_before(class, choice, timed[at].start)
      == fitting.taken_by_first(holds, choice, goals[at].first_hold)
  } by {
    same_start(class, holds, choice, timed[at].start)
  }

  same_total(class, holds, choice)
}

spec fn is_part(class: Sequence, from: Place, to: Place) -> Bool {
  is_clean_cut(class, from) and is_clean_cut(class, to) and from.steps <= to.steps
}

proof fn same_part_total(class: Sequence, holds: [Hold], choice: [Int], from: Place, to: Place) {
  require are_holds_of(class, holds), choice.size == holds.size, is_part(class, from, to)
  claim breaths_between(class, choice, from, to)
    == fitting.taken(holds[from.steps..to.steps], choice[from.steps..to.steps])

  // A part's total is the difference between its two ends.
  same_start(class, holds, choice, from)
  same_start(class, holds, choice, to)
  fitting.taken_by_part(holds, choice, from.steps, to.steps)
}

proof fn same_shares(
  class: Sequence,
  holds: [Hold],
  choice: [Int],
  from: Place,
  to: Place,
  distance: Int,
) {
  require are_holds_of(class, holds), choice.size == holds.size, is_part(class, from, to)

  spec own = holds[from.steps..to.steps]
  spec breaths = choice[from.steps..to.steps]
  claim are_near_shares(class, choice, from, to, distance)
    == fitting.are_near_shares(own, breaths, fitting.taken(own, breaths), distance)

  spec lows = class.steps.map(step => step.limits.shortest)
  spec highs = class.steps.map(step => step.limits.longest)
  same_part_total(class, holds, choice, from, to)
  fitting.taken_is_sum(own, lows[from.steps..to.steps], hold => hold.uses * hold.limits.shortest)
  fitting.taken_is_sum(own, highs[from.steps..to.steps], hold => hold.uses * hold.limits.longest)
}

proof fn in_proportion_to_part(
  class: Sequence,
  holds: [Hold],
  chosen: [Int],
  from: Place,
  to: Place,
) {
  require are_holds_of(class, holds), chosen.size == holds.size, is_part(class, from, to)
  require fitting.is_part_in_proportion(holds, chosen, from.steps, to.steps)
  claim is_part_in_proportion(class, chosen, from, to)

  prove every other: [Int] {
    every distance: Breaths {
      if is_allowed(class, other)
          and breaths_between(class, other, from, to) == breaths_between(class, chosen, from, to)
          and are_near_shares(class, other, from, to, distance) {
        are_near_shares(class, chosen, from, to, distance)
      }
    }
  } by {
    same_part_total(class, holds, other, from, to)
    prove fitting.is_within_limits(holds[from.steps..to.steps], other[from.steps..to.steps])
    same_shares(class, holds, other, from, to, distance)
    same_shares(class, holds, chosen, from, to, distance)
  }
}

proof fn in_proportion_to_class(class: Sequence, holds: [Hold], goals: [Goal], chosen: [Int]) {
  require are_holds_of(class, holds), are_goals_of(with_times(class.sections), goals)
  require chosen.size == holds.size, fitting.are_parts_in_proportion(holds, chosen, goals)
  claim is_in_proportion(class, chosen)

  prove every at in 0..goals.size + 1 {
    is_part_in_proportion(class, chosen, border(class, at), border(class, at + 1))
  } by {
    prove border(class, at).steps == fitting.border(holds, goals, at)
    in_proportion_to_part(class, holds, chosen, border(class, at), border(class, at + 1))
  }
}

proof fn equalized_in_class(class: Sequence, holds: [Hold], goals: [Goal], chosen: [Int]) {
  require are_holds_of(class, holds), are_goals_of(with_times(class.sections), goals)
  require chosen.size == holds.size, fitting.are_parts_equalized(holds, chosen, goals)
  claim are_like_holds_equalized(class, chosen)
}
