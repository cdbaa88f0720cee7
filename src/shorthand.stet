// Reads a class's shorthand, and expands it as it goes.
part shorthand_meaning, shorthand_mirroring, shorthand_proofs

import ./clock { Seconds }
import ./headings { Heading }
import ./holds { BreathSeconds, Limits, Written }
import ./poses { Listed, Pose, PoseList }
import ./sequence { Cue, Sequence, Step }
import ./source { Line, Mistake, Side }

// A hold that's written as a time is turned into breaths at the pose list's pace. `length` is the
// class's, in seconds, which a heading's time has to be within. A pose or a mark is refused if it
// would take the class past `max_cues`.
pub fn expand(
  text: Str,
  pose_list: PoseList,
  length: Size,
  max_cues: Size = Size.largest(),
) -> Sequence {
  // The cues are just the poses that were written, in order, each with its own side and hold, and
  // with what each mark adds.
  claim if succeeds { longhand(result) == meaning(source.lines(text), pose_list) }

  claim if succeeds { result.cues.size <= max_cues }

  // Each heading begins a section at the next pose, and nothing else does.
  claim if succeeds {
    outline_of(result) == outline(source.lines(text), pose_list, length)
  }

  lines = source.lines(text)
  var expander = Expander { max_cues }
  for at, line in lines {
    // The cues and the open brackets are what the lines so far mean.
    invariant expander.agrees_with(after_lines(lines[..at], pose_list))
    invariant outline_of(expander.sequence) == outline(lines[..at], pose_list, length)

    if source.is_heading(line.text) {
      expander.add_heading(line, length)
    } else {
      expander.add_line(line, pose_list, proof_only(lines[..at]))
    }
  }

  expander.check_section_has_poses()
  if expander.open_brackets.last() is some(bracket) {
    fail Mistake { line: bracket.line, message: "this ( is never closed" }
  }

  expander.sequence
}

type Bracket { line: Int, first_cue: Size }

type Expander {
  sequence: Sequence = Sequence.new(),
  open_brackets: List<Bracket> = [],
  max_cues: Size,
}

fn Expander.add_heading(edit self, line: Line, length: Size) {
  @check_section_has_poses()
  if @open_brackets.last() is some(bracket) {
    fail line.mistake(
      "a heading can't be inside brackets: close the ( on line {bracket.line} first"
    )
  }

  heading = headings.parse(line, length)
  if heading.wanted is some(wanted)
      and @sequence.sections.last_where(section => section.heading.wanted is not none)
        is some(earlier)
      and earlier.heading.wanted is some(before)
      and wanted <= before {
    fail line.mistake("this time has to be later than the one on line {earlier.heading.line}")
  }

  @sequence.begin_section(heading)
}

fn Expander.check_section_has_poses(self) {
  if @sequence.bare_heading() is some(heading) {
    fail Mistake { line: heading.line, message: "this section has no poses" }
  }
}

// `above` has the lines that were read before this one. It's only for the claims, which say that
// the class goes from what those lines mean to what they mean with this one. It's never built.
fn Expander.add_line(edit self, line: Line, pose_list: PoseList, above: ProofOnly<List<Line>>) {
  spec start = after_lines(above, pose_list)
  proved require @agrees_with(start) and @sequence.cues.size <= @max_cues
  claim if succeeds { @sequence.cues.size <= @max_cues }
  claim if succeeds {
    @agrees_with(after_words(start, source.words(line.text), pose_list))
  }

  check_commas(line, pose_list)
  words = source.words(line.text)
  var at = 0

  // The first cue of the pose or bracket that a mark would apply to. It's forgotten at the end of a
  // line, where a reader could take a mark to mean the whole line above.
  var passage: Size? = none
  while words.get(at) is some(word) {
    invariant 0 <= at <= words.size and @agrees_with(after_words(start, words[..at], pose_list))
    invariant @sequence.cues.size <= @max_cues
    invariant if passage is some(first) {
      first + after_words(start, words[..at], pose_list).passage.size == @sequence.cues.size
    }

    spec draft = after_words(start, words[..at], pose_list)
    proof one_more_word(start, words, at, pose_list)
    at += 1
    match source.classify(word) {
      :abbreviation => {
        passage = @sequence.cues.size
        details = leading_details(words[at..])
        @add_pose(word, details, line, pose_list)
        proof read_details(start, words, at, at + details.size, pose_list)
        at += details.size
      }
      :open => {
        passage = none
        bracket = Bracket { line: line.number, first_cue: @sequence.cues.size }
        proof opened(draft.outside, @open_brackets, draft.before + draft.passage, bracket)
        @open_brackets.push(bracket)
      }
      :close => {
        proof closed(draft.outside, @open_brackets)
        passage = @close_bracket(line)
      }
      :repeat(digits) => @repeat(passage else fail stray_mark(word, line), digits, line)
      :mirror => {
        if words.get(at) == "~" { fail line.mistake("one ~ is enough for the other side") }
        @mirror(passage else fail stray_mark(word, line), line)
      }
      :side(_) | :hold => fail line.mistake("\"{word}\" has to follow a pose on the same line")
    }
  }
}

// A comma means nothing to the shorthand. But in `TAD, 5 CAT` a reader takes the 5 to be the Cat's,
// and it would go to the Mountain.
fn check_commas(line: Line, pose_list: PoseList) {
  rest = line.text.cut(',').1 else return
  for phrase in rest.split(',') {
    words = source.words(phrase)
    end = words.find_where(word => source.classify(word) is :abbreviation | :open | :close)
      else continue
    if end > 0 and begins_passage(words[end], pose_list) {
      in_front = words[..end].join(" ")
      fail line.mistake(
        "\"{in_front}\": holds, sides, repeats and ~ go after their pose or bracket"
      )
    }
  }
}

// A word that isn't in the pose list begins nothing. So `TAD, 5 breaths` is told that "breaths"
// isn't a pose, and not that the 5 is in front of one.
fn begins_passage(word: Str, pose_list: PoseList) -> Bool {
  word == "(" or pose_list.find(word) is not none
}

fn stray_mark(word: Str, line: Line) -> Mistake {
  line.mistake("\"{word}\" has to follow a pose or a ) on the same line")
}

fn too_many_poses(word: Str, line: Line) -> Mistake {
  line.mistake("\"{word}\": that's too many poses to count")
}

// Returns the bracket's first cue.
fn Expander.close_bracket(edit self, line: Line) -> Size {
  bracket = @open_brackets.pop() else fail line.mistake("this ) has no ( before it")
  if bracket.first_cue == @sequence.cues.size { fail line.mistake("these brackets are empty") }
  bracket.first_cue
}

fn Expander.repeat(edit self, first_cue: Size, digits: Str, line: Line) {
  spec rows = longhand(old @sequence)
  claim if succeeds { @sequence.cues.size <= @max_cues }
  claim @open_brackets == old @open_brackets and @sequence.steps == old @sequence.steps
  claim if succeeds {
    parsed_int(digits) is some(rounds)
      and longhand(@sequence) == rows[..first_cue] + in_rounds(rows[first_cue..], rounds)
  }

  too_many = too_many_poses("x{digits}", line)
  not_rounds = line.mistake("\"x{digits}\": expected 1 or more whole rounds, such as x3")
  if not source.is_digits(digits) { fail not_rounds }
  number = digits.to_int() else fail too_many
  rounds = sequence.Rounds.of(number) else fail not_rounds
  if not @has_room_for(first_cue, rounds) { fail too_many }
  @sequence.repeat(first_cue, rounds)
  proof repeated(old @sequence, @sequence, first_cue, rounds)
}

fn Expander.mirror(edit self, first_cue: Size, line: Line) {
  spec rows = longhand(old @sequence)
  claim if succeeds { @sequence.cues.size <= @max_cues }
  claim @open_brackets == old @open_brackets and @sequence.steps == old @sequence.steps
  claim if succeeds {
    longhand(@sequence) == rows + rows[first_cue..].map(on_other_side)
  }

  // This nearly always means that the brackets were forgotten, as in `W2 R 5, DD 3 ~`.
  if @sequence.cues[first_cue..].all(cue => cue.side is none) {
    fail line.mistake("~ follows nothing that has a side: put ( ) around the whole passage")
  }

  // A name is printed as it is, so one that says a side would be wrong on the other.
  for cue in @sequence.cues[first_cue..] {
    pose = @sequence.pose_of(cue)
    if pose.has_side_in_name() {
      fail line.mistake(
        "~ can't swap the side in the name \"{pose.name}\": "
          + "take it out of the name, and use R or L on a sided pose"
      )
    }
  }

  if not @has_room_for(first_cue, 2) { fail too_many_poses("~", line) }
  @sequence.mirror(first_cue)
}

fn Expander.has_room_for(self, first_cue: Size, rounds: Int) -> Bool {
  first_cue + i128(@sequence.cues.size - first_cue) * rounds <= @max_cues
}

// Returns the sides and holds that the words begin with.
fn leading_details(words: [Text]) -> [Text] {
  claim words.starts_with(result) and every word in result { is_detail(word) }

  end = words.find_where(word => source.classify(word) is not :side(_) | :hold) else words.size
  words[..end]
}

fn Expander.add_pose(
  edit self,
  abbreviation: Str,
  details: [Text],
  line: Line,
  pose_list: PoseList,
) {
  spec without_sides = count_without_sides((old @sequence).steps)
  claim if succeeds { @sequence.cues.size <= @max_cues }
  claim @open_brackets == old @open_brackets
  claim if succeeds {
    pose_list.find(abbreviation) is some(listed)
      and count_without_sides(@sequence.steps)
        == without_sides + if listed.has_sides { 0 } else { 1 }
      and longhand(@sequence)
        == longhand(old @sequence) + [
          with_details(
            as_listed(listed, without_sides + 1, @sequence.part),
            details,
            pose_list.breath,
          ),
        ]
  }

  listed =
    pose_list.find(abbreviation) else fail line.mistake("\"{abbreviation}\" isn't in the pose list")

  var side: Side? = none, hold: Written? = none
  spec row = as_listed(listed, without_sides + 1, @sequence.part)
  for at, word in details {
    invariant with_details(row, details[..at], pose_list.breath)
      == Planned { ..(if hold is some(own) { row.held(own) } else { row }), side }

    if source.classify(word) is :side(named) {
      if not listed.has_sides {
        fail line.mistake("{abbreviation} has no sides in the pose list")
      }

      if side is not none { fail line.mistake("{abbreviation} has more than one side") }
      side = named
    } else {
      if hold is not none { fail line.mistake("{abbreviation} has more than one hold") }
      hold = parse_hold(word, line, pose_list.breath)
    }
  }

  if listed.has_sides and side is none { fail line.mistake("{abbreviation} needs a side, R or L") }
  held = hold else usual_hold(listed, abbreviation, line)
  if @sequence.cues.size >= @max_cues { fail too_many_poses(abbreviation, line) }
  step = Step { pose: listed.pose(), limits: held.limits, part: @sequence.part }
  @sequence.add(step, side, held.single_time)
}

fn parse_hold(word: Str, line: Line, breath: BreathSeconds) -> Written {
  parsed = holds.parse(word, breath) catch e { fail line.mistake("\"{word}\": {e.message}") }
  match parsed {
    :usable(hold) => hold
    :no_count(gap) => fail line.mistake("\"{word}\": {gap.message()}")
  }
}

fn usual_hold(listed: Listed, abbreviation: Str, line: Line) -> Written {
  match listed.usual_hold {
    some(:usable(hold)) => hold
    some(:no_count(gap)) => fail line.mistake("{abbreviation}'s usual hold: {gap.message()}")
    none => fail line.mistake("{abbreviation} needs a breath count, here or in the pose list")
  }
}
