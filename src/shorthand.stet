// Reads a class's shorthand, and expands it as it goes.
import ./holds { Limits }
import ./poses { PoseList }
import ./sequence { Sequence, Step }
import ./source { Line, Side }

pub fn expand(text: Str, pose_list: PoseList) -> Sequence {
  var expander = Expander {}
  for line in source.lines(text) { expander.add_line(line, pose_list) }
  expander.sequence
}

type Expander { sequence: Sequence = Sequence.new() }

fn Expander.add_line(edit self, line: Line, pose_list: PoseList) {
  words = source.words(line.text)
  var at = 0
  while words.get(at) is some(word) {
    at += 1
    match source.classify(word) {
      :abbreviation => {
        details = leading_details(words[at..])
        @add_pose(word, details, line, pose_list)
        at += details.size
      }
      else => fail line.mistake("\"{word}\" has to follow a pose on the same line")
    }
  }
}

// Returns the sides and holds that the words begin with.
fn leading_details(words: [Text]) -> [Text] {
  end = words.find_where(word => source.classify(word) is not :side(_) | :hold) else words.size
  words[..end]
}

fn Expander.add_pose(
  edit self,
  abbreviation: Str,
  details: [Text],
  line: Line,
  pose_list: PoseList,
) {
  pose =
    pose_list.find(abbreviation) else fail line.mistake("\"{abbreviation}\" isn't in the pose list")

  var side: Side? = none, hold: Limits? = none
  for word in details {
    if source.classify(word) is :side(named) {
      if not pose.has_sides {
        fail line.mistake("{abbreviation} has no sides in the pose list")
      }

      if side is not none { fail line.mistake("{abbreviation} has more than one side") }
      side = named
    } else {
      if hold is not none { fail line.mistake("{abbreviation} has more than one hold") }
      hold = holds.parse(word) catch e { fail line.mistake("\"{word}\": {e.message}") }
    }
  }

  if pose.has_sides and side is none { fail line.mistake("{abbreviation} needs a side, R or L") }
  limits = hold
    else pose.usual_hold
    else fail line.mistake("{abbreviation} needs a breath count, here or in the pose list")
  @sequence.add(Step { pose, limits }, side)
}
