// Reads a class's shorthand, and expands it as it goes.
import ./holds { Limits }
import ./poses { PoseList }
import ./sequence { Sequence, Step }
import ./source { Line, Mistake, Side }

// A mark is refused if it would take the class past `max_cues`.
pub fn expand(text: Str, pose_list: PoseList, max_cues: Size = Size.largest()) -> Sequence {
  var expander = Expander { max_cues }
  for line in source.lines(text) { expander.add_line(line, pose_list) }
  if expander.open_brackets.last() is some(bracket) {
    fail Mistake { line: bracket.line, message: "this ( is never closed" }
  }

  expander.sequence
}

type Bracket { line: Int, first_cue: Size }

type Expander {
  sequence: Sequence = Sequence.new(),
  open_brackets: List<Bracket> = [],
  max_cues: Size,
}

fn Expander.add_line(edit self, line: Line, pose_list: PoseList) {
  words = source.words(line.text)
  var at = 0

  // The first cue of the pose or bracket that a mark would apply to. It's forgotten at the end of a
  // line, where a reader could take a mark to mean the whole line above.
  var passage: Size? = none
  while words.get(at) is some(word) {
    at += 1
    match source.classify(word) {
      :abbreviation => {
        passage = @sequence.cues.size
        details = leading_details(words[at..])
        @add_pose(word, details, line, pose_list)
        at += details.size
      }
      :open => {
        passage = none
        @open_brackets.push(Bracket { line: line.number, first_cue: @sequence.cues.size })
      }
      :close => passage = @close_bracket(line)
      :repeat(digits) => @repeat(passage else fail stray_mark(word, line), digits, line)
      :mirror => {
        if words.get(at) == "~" { fail line.mistake("one ~ is enough for the other side") }
        @mirror(passage else fail stray_mark(word, line), line)
      }
      :side(_) | :hold => fail line.mistake("\"{word}\" has to follow a pose on the same line")
    }
  }
}

fn stray_mark(word: Str, line: Line) -> Mistake {
  line.mistake("\"{word}\" has to follow a pose or a ) on the same line")
}

// Returns the bracket's first cue.
fn Expander.close_bracket(edit self, line: Line) -> Size {
  bracket = @open_brackets.pop() else fail line.mistake("this ) has no ( before it")
  if bracket.first_cue == @sequence.cues.size { fail line.mistake("these brackets are empty") }
  bracket.first_cue
}

fn Expander.repeat(edit self, first_cue: Size, digits: Str, line: Line) {
  too_many = line.mistake("\"x{digits}\": that's too many poses to count")
  not_rounds = line.mistake("\"x{digits}\": expected 1 or more whole rounds, such as x3")
  if not digits.bytes.all(byte => byte.is_digit()) { fail not_rounds }
  number = digits.to_int() else fail too_many
  rounds = sequence.Rounds.of(number) else fail not_rounds
  if not @has_room_for(first_cue, rounds) { fail too_many }
  @sequence.repeat(first_cue, rounds) catch sequence.TooManyCues {} { fail too_many }
}

fn Expander.mirror(edit self, first_cue: Size, line: Line) {
  // This nearly always means that the brackets were forgotten, as in `W2 R 5, DD 3 ~`.
  if @sequence.cues[first_cue..].all(cue => cue.side is none) {
    fail line.mistake("~ follows nothing that has a side: put ( ) around the whole passage")
  }

  if not @has_room_for(first_cue, 2) { fail line.mistake("\"~\": that's too many poses to count") }
  @sequence.mirror(first_cue)
}

fn Expander.has_room_for(self, first_cue: Size, rounds: Int) -> Bool {
  first_cue + i128(@sequence.cues.size - first_cue) * rounds <= @max_cues
}

// Returns the sides and holds that the words begin with.
fn leading_details(words: [Text]) -> [Text] {
  end = words.find_where(word => source.classify(word) is not :side(_) | :hold) else words.size
  words[..end]
}

fn Expander.add_pose(
  edit self,
  abbreviation: Str,
  details: [Text],
  line: Line,
  pose_list: PoseList,
) {
  pose =
    pose_list.find(abbreviation) else fail line.mistake("\"{abbreviation}\" isn't in the pose list")

  var side: Side? = none, hold: Limits? = none
  for word in details {
    if source.classify(word) is :side(named) {
      if not pose.has_sides {
        fail line.mistake("{abbreviation} has no sides in the pose list")
      }

      if side is not none { fail line.mistake("{abbreviation} has more than one side") }
      side = named
    } else {
      if hold is not none { fail line.mistake("{abbreviation} has more than one hold") }
      hold = holds.parse(word) catch e { fail line.mistake("\"{word}\": {e.message}") }
    }
  }

  if pose.has_sides and side is none { fail line.mistake("{abbreviation} needs a side, R or L") }
  limits = hold
    else pose.usual_hold
    else fail line.mistake("{abbreviation} needs a breath count, here or in the pose list")
  @sequence.add(Step { pose, limits }, side)
}
