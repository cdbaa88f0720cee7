// Why a class that's mirrored throughout favors neither side. None of this runs.
part of shorthand

// Whether every pose with a side is inside a passage that a ~ mirrors.
pub spec fn is_all_mirrored(lines: [Line], pose_list: PoseList) -> Bool {
  found = unmirrored_in_lines(lines, pose_list)
  found.outside.is_empty() and not found.before and not found.passage
}

// Which parts of a Draft have a pose with a side that no ~ has mirrored yet.
spec data Unmirrored { outside: List<Bool>, before: Bool, passage: Bool }

spec fn unmirrored_in_lines(lines: [Line], pose_list: PoseList) -> Unmirrored {
  last = lines.last() else return Unmirrored { outside: [], before: false, passage: false }
  earlier = lines[..lines.size - 1]
  start = unmirrored_in_lines(earlier, pose_list)
  if source.is_heading(last.text) { return start }
  start.after_words(after_lines(earlier, pose_list), source.words(last.text), pose_list)
}

spec fn Unmirrored.after_words(
  self,
  start: Draft,
  words: [Text],
  pose_list: PoseList,
) -> Unmirrored {
  last = words.last() else return self
  earlier = @after_words(start, words[..words.size - 1], pose_list)
  earlier.after_word(last, after_words(start, words, pose_list).passage)
}

// `passage` is the draft's, once it has the word.
spec fn Unmirrored.after_word(self, word: Text, passage: [Planned]) -> Unmirrored {
  so_far = @before or @passage
  match source.classify(word) {
    :abbreviation => Unmirrored { ..self, before: so_far, passage: has_side(passage) }
    :side(_) | :hold => Unmirrored { ..self, passage: has_side(passage) }
    :open => Unmirrored { outside: @outside + [so_far], before: false, passage: false }
    :close => {
      before = @outside.last() else return self
      Unmirrored { outside: @outside[..@outside.size - 1], before, passage: so_far }
    }
    :repeat(_) => self
    :mirror => Unmirrored { ..self, passage: false }
  }
}

spec fn has_side(rows: [Planned]) -> Bool {
  any row in rows { row.side is not none }
}

// How much more the right gets than the left, if what a row weighs doesn't depend on its side.
pub spec fn lean(rows: [Planned], weight: fn(Pose, Limits?, Int) -> Int) -> Int {
  rows.sum(row => match row.side {
    some(:right) => weight(row.pose, row.limits, row.part)
    some(:left) => -weight(row.pose, row.limits, row.part)
    none => 0
  })
}

pub proof fn mirrored_rows_are_even(
  lines: [Line],
  pose_list: PoseList,
  weight: fn(Pose, Limits?, Int) -> Int,
) {
  require is_all_mirrored(lines, pose_list)
  claim lean(meaning(lines, pose_list), weight) == 0

  lines_keep_sides_even(lines, pose_list, weight)
}

spec fn Unmirrored.is_rest_even(self, draft: Draft, weight: fn(Pose, Limits?, Int) -> Int) -> Bool {
  (@before or lean(draft.before, weight) == 0)
    and (@passage or lean(draft.passage, weight) == 0)
    and @outside.size == draft.outside.size
    and every at, rows in draft.outside { @outside[at] or lean(rows, weight) == 0 }
}

proof fn rounds_keep_sides_even(
  passage: [Planned],
  rounds: Int,
  weight: fn(Pose, Limits?, Int) -> Int,
) {
  claim if lean(passage, weight) == 0 { lean(in_rounds(passage, rounds), weight) == 0 }
  decreases rounds

  if rounds > 1 { rounds_keep_sides_even(passage, rounds - 1, weight) }
}

proof fn word_keeps_sides_even(
  found: Unmirrored,
  draft: Draft,
  word: Text,
  pose_list: PoseList,
  weight: fn(Pose, Limits?, Int) -> Int,
) {
  require found.is_rest_even(draft, weight)

  spec next = after_word(draft, word, pose_list)
  claim found.after_word(word, next.passage).is_rest_even(next, weight)

  // This is the heart of it: the other side cancels the first.
  prove lean(draft.passage.map(on_other_side), weight) == -lean(draft.passage, weight)
  if source.classify(word) is :repeat(digits) {
    rounds_keep_sides_even(draft.passage, parsed_int(digits) else 1, weight)
  }
}

proof fn words_keep_sides_even(
  found: Unmirrored,
  start: Draft,
  words: [Text],
  pose_list: PoseList,
  weight: fn(Pose, Limits?, Int) -> Int,
) {
  require found.is_rest_even(start, weight)
  claim found.after_words(start, words, pose_list)
    .is_rest_even(after_words(start, words, pose_list), weight)

  if words.last() is some(last) {
    spec earlier = words[..words.size - 1]
    spec draft = after_words(start, earlier, pose_list)
    words_keep_sides_even(found, start, earlier, pose_list, weight)
    word_keeps_sides_even(
      found.after_words(start, earlier, pose_list),
      draft,
      last,
      pose_list,
      weight,
    )
  }
}

proof fn lines_keep_sides_even(
  lines: [Line],
  pose_list: PoseList,
  weight: fn(Pose, Limits?, Int) -> Int,
) {
  claim unmirrored_in_lines(lines, pose_list).is_rest_even(after_lines(lines, pose_list), weight)

  if lines.last() is some(last) {
    spec earlier = lines[..lines.size - 1]
    spec found = unmirrored_in_lines(earlier, pose_list)
    spec draft = after_lines(earlier, pose_list)
    lines_keep_sides_even(earlier, pose_list, weight)
    words_keep_sides_even(found, draft, source.words(last.text), pose_list, weight)
  }
}
