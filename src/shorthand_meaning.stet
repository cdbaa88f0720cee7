// What a class's shorthand means, a word at a time. None of this runs. It keeps each passage as a
// list of its own, where the code keeps positions, so that one slip can't be in both.
part of shorthand

// One row of the class in longhand. A pose without sides is fitted afresh each time that it's
// written, so `number` says which of those it is, counting from 1. It's 0 for a pose with sides.
// `part` is how many headings with a time come before it.
pub spec data Planned {
  pose: Pose,
  side: Side?,
  limits: Limits?,
  single_time: Seconds?,
  number: Int,
  part: Int,
}

spec fn Planned.held(self, hold: Written) -> Planned {
  Planned { ..self, limits: hold.limits, single_time: hold.single_time }
}

// The class so far. `passage` is what a mark would apply to, and `before` is the rest since the
// last ( that's still open. `outside` has what came before each of those.
spec data Draft {
  outside: List<List<Planned>>,
  before: List<Planned>,
  passage: List<Planned>,
  without_sides: Int,
  part: Int,
}

spec fn Draft.rows(self) -> [Planned] { joined(@outside) + @before + @passage }
spec fn joined(parts: [List<Planned>]) -> [Planned] { parts.flat_map(rows => rows) }

pub spec fn meaning(lines: [Line], pose_list: PoseList) -> [Planned] {
  after_lines(lines, pose_list).rows()
}

spec fn after_lines(lines: [Line], pose_list: PoseList) -> Draft {
  last = lines.last()
    else return Draft { outside: [], before: [], passage: [], without_sides: 0, part: 0 }
  draft = after_lines(lines[..lines.size - 1], pose_list)
  if not source.is_heading(last.text) {
    return after_words(draft, source.words(last.text), pose_list)
  }

  if last.text.has('@') { Draft { ..draft, part: draft.part + 1 } } else { draft }
}

// A heading, and how many rows are above it.
pub spec data Placed { heading: Heading, rows_above: Int }

pub spec fn outline(lines: [Line], pose_list: PoseList, length: Size) -> [Placed] {
  last = lines.last() else return []
  above = lines[..lines.size - 1]
  earlier = outline(above, pose_list, length)
  if not source.is_heading(last.text) { return earlier }
  heading = headings.parse(last, length) catch _ { return earlier }
  earlier + [Placed { heading, rows_above: meaning(above, pose_list).size }]
}

pub spec fn outline_of(class: Sequence) -> [Placed] {
  class.sections.map(section => Placed { heading: section.heading, rows_above: section.start.cues })
}

spec fn after_words(draft: Draft, words: [Text], pose_list: PoseList) -> Draft {
  last = words.last() else return draft
  after_word(after_words(draft, words[..words.size - 1], pose_list), last, pose_list)
}

// A word that the reader would refuse changes nothing.
spec fn after_word(draft: Draft, word: Text, pose_list: PoseList) -> Draft {
  so_far = draft.before + draft.passage
  match source.classify(word) {
    :abbreviation => {
      listed = pose_list.find(word) else return draft
      without_sides = draft.without_sides + if listed.has_sides { 0 } else { 1 }
      Draft {
        ..draft,
        before: so_far,
        passage: [as_listed(listed, without_sides, draft.part)],
        without_sides,
      }
    }
    :side(side) => Draft { ..draft, passage: draft.passage.map(row => Planned { ..row, side }) }
    :hold => {
      parsed = holds.parse(word, pose_list.breath) catch _ { return draft }
      :usable(hold) = parsed else return draft
      Draft { ..draft, passage: draft.passage.map(row => row.held(hold)) }
    }
    :open => Draft { ..draft, outside: draft.outside + [so_far], before: [], passage: [] }
    :close => {
      before = draft.outside.last() else return draft
      Draft { ..draft, outside: draft.outside[..draft.outside.size - 1], before, passage: so_far }
    }
    :repeat(digits) => Draft {
      ..draft,
      passage: in_rounds(draft.passage, parsed_int(digits) else 1),
    }
    :mirror => Draft { ..draft, passage: draft.passage + draft.passage.map(on_other_side) }
  }
}

spec fn as_listed(listed: Listed, number: Int, in_part: Int) -> Planned {
  row = Planned {
    pose: listed.pose(),
    side: none,
    limits: none,
    single_time: none,
    number: if listed.has_sides { 0 } else { number },
    part: in_part,
  }

  if listed.usual_hold is some(:usable(hold)) { row.held(hold) } else { row }
}

spec fn in_rounds(passage: [Planned], rounds: Int) -> [Planned] {
  claim passage.is_prefix_of(result)
  decreases rounds

  if rounds <= 1 { passage } else { in_rounds(passage, rounds - 1) + passage }
}

spec fn on_other_side(row: Planned) -> Planned {
  match row.side {
    some(:left) => Planned { ..row, side: :right }
    some(:right) => Planned { ..row, side: :left }
    none => row
  }
}

// The same rows, as a sequence has them.
pub spec fn longhand(class: Sequence) -> [Planned] {
  class.cues.map(cue => row_of(class.steps, cue))
}

spec fn row_of(steps: [Step], cue: Cue) -> Planned {
  require cue.step < steps.size

  step = steps[cue.step]
  number = if step.pose.has_sides { 0 } else { count_without_sides(steps[..cue.step]) + 1 }
  Planned {
    pose: step.pose,
    side: cue.side,
    limits: step.limits,
    single_time: cue.single_time,
    number,
    part: step.part,
  }
}

spec fn count_without_sides(steps: [Step]) -> Int { steps.count(step => not step.pose.has_sides) }

// Two cues are given one count just when they come from one pose that was written without sides, or
// are the same pose with sides and the same limits in the same part.
pub proof fn which_cues_share_a_count(class: Sequence, a: Int, b: Int) {
  require 0 <= a < class.cues.size, 0 <= b < class.cues.size

  spec first = longhand(class)[a]
  spec second = longhand(class)[b]
  claim (class.cues[a].step == class.cues[b].step)
    == (first.pose == second.pose
      and first.limits == second.limits
      and first.number == second.number
      and first.part == second.part)
}

spec fn poses_in(rows: [Planned]) -> [Pose] { rows.map(row => row.pose) }

// The harm that must never happen: whatever follows a pose that I wrote, it's still in the class,
// after everything that I wrote before it.
pub proof fn no_pose_is_lost(lines: [Line], line: Int, at: Int, pose: Pose, pose_list: PoseList) {
  require 0 <= line < lines.size, not source.is_heading(lines[line].text)

  spec words = source.words(lines[line].text)

  require 0 <= at < words.size, source.classify(words[at]) == :abbreviation
  require pose_list.find(words[at])?.pose() == pose

  spec start = after_lines(lines[..line], pose_list)
  spec earlier = after_words(start, words[..at], pose_list).rows()
  claim (poses_in(earlier) + [pose]).is_prefix_of(poses_in(meaning(lines, pose_list)))

  words_keep_poses(start, words, at + 1, pose_list)
  lines_keep_poses(lines, line + 1, pose_list)
}
