// A class written out in full, before its holds are fitted.
import ./clock { Seconds }
import ./headings { Heading }
import ./holds { Limits }
import ./poses { Level, Pose }
import ./source { Side }

// A pose with its limits. Breaths are chosen for a step and not for a cue, so all the cues of one
// step are held equally long. `part` is how many headings with a time come before it.
pub data Step { pose: Pose, limits: Limits, part: Int }

// One time that a step is done. `step` is a position in the sequence's steps. If its hold was
// written as a single time, that's kept here, so that it can't affect which cues share a step.
pub data Cue { step: Size, side: Side?, single_time: Seconds? }

// A point in the class, by how many cues and steps come before it.
pub data Place { cues: Size, steps: Size }

// A section runs to the start of the next, or to the end.
pub data Section { heading: Heading, start: Place }

pub type Sequence {
  pub readonly steps: List<Step> = [],
  pub readonly cues: List<Cue> = [],
  pub readonly sections: List<Section> = [],
  pub readonly part: Int = 0,  // the one that poses are being added to
}
  claim every cue in @cues { cue.step < @steps.size }
  // A cue has a side just when its pose has sides.
  claim every cue in @cues { (cue.side is not none) == @steps[cue.step].pose.has_sides }
  // A pose with sides has only one step in a part for any one pair of limits.
  claim every a in 0..@steps.size {
    every b in 0..a { not (@steps[a].pose.has_sides and @steps[a] == @steps[b]) }
  }
  // Sections are in order, and only the last can be empty.
  claim every at, section in @sections {
    section.start.cues <= @cues.size
      and section.start.steps <= @steps.size
      and every before in 0..at {
        @sections[before].start.cues < section.start.cues
          and @sections[before].start.steps <= section.start.steps
      }
  }
  // No step is done on both sides of a heading with a time, and none from before it can be joined.
  claim every section in @sections {
    section.heading.wanted is none or every at, cue in @cues {
      (at < section.start.cues) == (cue.step < section.start.steps)
    }
  }
  claim every step in @steps { step.part <= @part }
  claim every section in @sections {
    section.heading.wanted is none
      or every at, step in @steps { at >= section.start.steps or step.part < @part }
  }

pub fn Sequence.new() -> Sequence { Sequence {} }

pub fn Sequence.pose_of(self, cue: Cue) -> read Pose { @steps[cue.step].pose }

pub fn Sequence.level_at(self, at: Size) -> Level { @pose_of(@cues[at]).level }

pub fn Sequence.end(self) -> Place { Place { cues: @cues.size, steps: @steps.size } }

// Returns the last heading, if no pose has followed it.
pub fn Sequence.bare_heading(self) -> read Heading? {
  last = try @sections.last()
  if last.start.cues == @cues.size { last.heading } else { none }
}

pub fn Sequence.begin_section(edit self, take heading: Heading) {
  require @bare_heading() is none

  if heading.wanted is not none { @part += 1 }
  @sections.push(Section { heading, start: @end() })
}

// A pose with sides joins an earlier step of its part that has the same limits, so that its sides
// stay even when the teacher writes them both out.
pub fn Sequence.add(edit self, take step: Step, side: Side?, single_time: Seconds?) {
  require (side is not none) == step.pose.has_sides, step.part == @part

  // The pose goes at the end, and nothing before it changes.
  claim @cues.size == old @cues.size + 1 and @cues.starts_with(old @cues)
  claim @steps.starts_with(old @steps)
  claim @cues.last() is some(cue)
    and cue.side == side
    and cue.single_time == single_time
    and @steps[cue.step] == old step

  // It shares a step only if it has sides.
  claim if side is none {
    @steps == old @steps + [old step] and @cues[@cues.size - 1].step == (old @steps).size
  } else {
    @steps == old @steps or @steps == old @steps + [old step]
  }

  earlier = if side is none { none } else { @steps.find(step) }
  @cues.push(Cue { step: earlier else @steps.size, side, single_time })
  if earlier is none { @steps.push(step) }
}

// No mark reaches back past a heading.
pub fn Sequence.section_start(self) -> Size { @sections.last()?.start.cues else 0 }

pub type Rounds = Int where it >= 1

// Does the cues from `first` on again, until they've been done `rounds` times in all.
pub fn Sequence.repeat(edit self, first: Size, rounds: Rounds) {
  require @section_start() <= first <= @cues.size

  // Each new cue is the same as the one a round before it.
  spec round_size = (old @cues).size - first
  claim @steps == old @steps and @cues.starts_with(old @cues)
  claim @cues.size == first + round_size * rounds
  claim every at in old @cues.size..@cues.size { @cues[at] == @cues[at - round_size] }

  passage = copy @cues[first..]
  @cues.reserve(passage.size * (rounds - 1))
  for _ in 1..rounds {
    invariant every at in 0..round_size { @cues[@cues.size - round_size + at] == passage[at] }

    @cues.extend(passage)
  }
}

// Does the cues from `first` on again, on the other side.
pub fn Sequence.mirror(edit self, first: Size) {
  require @section_start() <= first <= @cues.size

  spec side_size = (old @cues).size - first
  claim @steps == old @steps and @cues.starts_with(old @cues)
  claim @cues.size == first + 2 * side_size
  claim every at in first..old @cues.size { is_reflection(@cues[at], @cues[at + side_size]) }

  // Neither side of the body gets more of any step than the other.
  claim every step: Size {
    @cues[first..].count(cue => cue.step == step and cue.side == :left)
      == @cues[first..].count(cue => cue.step == step and cue.side == :right)
  }

  @cues.append(@cues[first..].map(cue => Cue { ..cue, side: cue.side.map(opposite) }))
}

spec fn is_reflection(a: Cue, b: Cue) -> Bool {
  a.step == b.step
    and a.single_time == b.single_time
    and (a.side == :left) == (b.side == :right)
    and (a.side == :right) == (b.side == :left)
}

table opposite(side: Side) -> Side {
  :left  => :right
  :right => :left
}
