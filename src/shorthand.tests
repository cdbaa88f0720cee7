const pose_text = """
  TAD | Mountain | standing | | 2
  W2  | Warrior  | standing | sided
  TRI | Triangle | standing | sided | 3-6
  DD  | Dog      | between
  """

// Describes each cue in a few words, or else the mistake.
fn expanded(text: Str) -> Text {
  class = expand(text, poses.parse(pose_text)) catch e { return "{e.line}: {e.message}" }
  class.cues
    .map(cue => {
      step = class.steps[cue.step]
      side = if cue.side is some(named) { " {named.name}" } else { "" }
      longest = if step.limits.is_adjustable() { "-{step.limits.longest}" } else { "" }
      "{step.pose.name}{side} {step.limits.shortest}{longest}"
    })
    .join(", ")
}

test "poses come in order, with a side and a hold in either order" {
  expect expanded("DD 5, w2 R 4-8\n# rest\nW2 3 l") == "Dog 5, Warrior right 4-8, Warrior left 3"
}

test "the usual hold applies only if the class gives none" {
  expect expanded("TAD TAD 9 TRI L") == "Mountain 2, Mountain 9, Triangle left 3-6"
}

test "a mistake in a pose gives its line and what's wrong" {
  expect expanded("TAD\n\nW9 5") == `3: "W9" isn't in the pose list`
  expect expanded("W2 5") == "1: W2 needs a side, R or L"
  expect expanded("DD R 5") == "1: DD has no sides in the pose list"
  expect expanded("W2 R L 5") == "1: W2 has more than one side"
  expect expanded("DD 5 6") == "1: DD has more than one hold"
  expect expanded("DD") == "1: DD needs a breath count, here or in the pose list"
  expect expanded("DD 2.5") == `1: "2.5": expected whole breaths, such as 5 or 4-8`
  expect expanded("TAD\n5") == `2: "5" has to follow a pose on the same line`
}
