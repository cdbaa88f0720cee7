// Why the reader's sequence is what the shorthand means. None of this runs.
part of shorthand

spec fn Expander.agrees_with(self, draft: Draft) -> Bool {
  longhand(@sequence) == draft.rows()
    and count_without_sides(@sequence.steps) == draft.without_sides
    and @sequence.part == draft.part
    and are_brackets_of(draft.outside, @open_brackets)
}

spec fn are_brackets_of(outside: [List<Planned>], brackets: [Bracket]) -> Bool {
  brackets.size == outside.size
    and every at, bracket in brackets { bracket.first_cue == joined(outside[..at + 1]).size }
}

proof fn opened(outside: [List<Planned>], brackets: [Bracket], rows: [Planned], bracket: Bracket) {
  require are_brackets_of(outside, brackets), bracket.first_cue == joined(outside).size + rows.size
  claim are_brackets_of(outside + [rows], brackets + [bracket])
  claim joined(outside + [rows]) == joined(outside) + rows
}

proof fn closed(outside: [List<Planned>], brackets: [Bracket]) {
  require are_brackets_of(outside, brackets)

  spec last = outside.size - 1
  claim if last >= 0 {
    are_brackets_of(outside[..last], brackets[..last])
      and joined(outside) == joined(outside[..last]) + outside[last]
      and brackets[last].first_cue == joined(outside).size
  }
}

spec fn is_detail(word: Text) -> Bool { source.classify(word) is :side(_) | :hold }

spec fn with_details(row: Planned, details: [Text], breath: BreathSeconds) -> Planned {
  last = details.last() else return row
  earlier = with_details(row, details[..details.size - 1], breath)
  if source.classify(last) is :side(side) { return Planned { ..earlier, side } }
  parsed = holds.parse(last, breath) catch _ { return earlier }
  :usable(hold) = parsed else return earlier
  earlier.held(hold)
}

// The sides and holds after a pose change just that pose.
proof fn read_details(start: Draft, words: [Text], from: Int, to: Int, pose_list: PoseList) {
  spec draft = after_words(start, words[..from], pose_list)

  require 0 <= from <= to <= words.size, every at in from..to { is_detail(words[at]) }
  require draft.passage.size == 1

  claim after_words(start, words[..to], pose_list) == Draft {
    ..draft,
    passage: [with_details(draft.passage[0], words[from..to], pose_list.breath)],
  }

  decreases to

  if to > from { read_details(start, words, from, to - 1, pose_list) }
}

proof fn one_more_word(start: Draft, words: [Text], at: Int, pose_list: PoseList) {
  require 0 <= at < words.size
  claim after_words(start, words[..at + 1], pose_list)
    == after_word(after_words(start, words[..at], pose_list), words[at], pose_list)
}

// Rows that each equal the one a round before are the first round, over and over.
proof fn are_rounds(rows: [Planned], size: Int, rounds: Int) {
  require size >= 0, rounds >= 1, rows.size == size * rounds
  require every at in size..rows.size { rows[at] == rows[at - size] }
  claim rows == in_rounds(rows[..size], rounds) and rows[rows.size - size..] == rows[..size]
  decreases rounds

  if rounds > 1 { are_rounds(rows[..rows.size - size], size, rounds - 1) }
}

proof fn repeated(before: Sequence, after: Sequence, first: Int, rounds: Int) {
  spec size = before.cues.size - first

  require 0 <= first <= before.cues.size, rounds >= 1
  require after.steps == before.steps, after.cues.starts_with(before.cues)
  require after.cues.size == first + size * rounds
  require every at in before.cues.size..after.cues.size { after.cues[at] == after.cues[at - size] }

  claim longhand(after) == longhand(before)[..first] + in_rounds(longhand(before)[first..], rounds)

  are_rounds(longhand(after)[first..], size, rounds)
}

spec fn keeps_poses(before: Draft, after: Draft) -> Bool {
  poses_in(before.rows()).is_prefix_of(poses_in(after.rows()))
}

proof fn word_keeps_poses(draft: Draft, word: Text, pose_list: PoseList) {
  claim keeps_poses(draft, after_word(draft, word, pose_list))
}

proof fn words_keep_poses(start: Draft, words: [Text], at: Int, pose_list: PoseList) {
  require 0 <= at <= words.size
  claim keeps_poses(
    after_words(start, words[..at], pose_list),
    after_words(start, words, pose_list),
  )
  decreases words.size - at

  if at < words.size {
    word_keeps_poses(after_words(start, words[..at], pose_list), words[at], pose_list)
    words_keep_poses(start, words, at + 1, pose_list)
  }
}

proof fn lines_keep_poses(lines: [Line], at: Int, pose_list: PoseList) {
  require 0 <= at <= lines.size
  claim keeps_poses(after_lines(lines[..at], pose_list), after_lines(lines, pose_list))
  decreases lines.size - at

  if at < lines.size {
    words_keep_poses(
      after_lines(lines[..at], pose_list),
      source.words(lines[at].text),
      0,
      pose_list,
    )
    lines_keep_poses(lines, at + 1, pose_list)
  }
}
