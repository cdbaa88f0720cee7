const pose_text = """
  TAD | Mountain | standing | | 2
  W2  | Warrior  | standing | sided
  TRI | Triangle | standing | sided | 3-6
  DD  | Dog      | between
  """

const breath = 5
const hour = 3600

// Describes each cue in a few words, or else the mistake.
fn expanded(text: Str, max_cues: Size = Size.largest()) -> Text {
  class = expand(text, poses.parse(pose_text, breath), hour, max_cues) catch e {
    return "{e.line}: {e.message}"
  }

  class.cues
    .map(cue => {
      step = class.steps[cue.step]
      side = if cue.side is some(named) { " {named.name}" } else { "" }
      longest = if step.limits.is_adjustable() { "-{step.limits.longest}" } else { "" }
      "{step.pose.name}{side} {step.limits.shortest}{longest}"
    })
    .join(", ")
}

test "poses come in order, with a side and a hold in either order" {
  expect expanded("DD 5, w2 R 4-8\n# rest\nW2 3 l") == "Dog 5, Warrior right 4-8, Warrior left 3"
}

test "the usual hold applies only if the class gives none" {
  expect expanded("TAD TAD 9 TRI L") == "Mountain 2, Mountain 9, Triangle left 3-6"
}

test "a mistake in a pose gives its line and what's wrong" {
  expect expanded("TAD\n\nW9 5") == `3: "W9" isn't in the pose list`
  expect expanded("TAD, 5 breaths") == `1: "breaths" isn't in the pose list`
  expect expanded("W2 5") == "1: W2 needs a side, R or L"
  expect expanded("DD R 5") == "1: DD has no sides in the pose list"
  expect expanded("W2 R L 5") == "1: W2 has more than one side"
  expect expanded("DD 5 6") == "1: DD has more than one hold"
  expect expanded("DD") == "1: DD needs a breath count, here or in the pose list"
  expect expanded("DD 2.5") == `1: "2.5": expected whole breaths, such as 5 or 4-8`
  expect expanded("TAD\n5") == `2: "5" has to follow a pose on the same line`
}

test "a repeat applies to the pose or the bracket before it" {
  expect expanded("TAD DD 1 x2") == "Mountain 2, Dog 1, Dog 1"
  expect expanded("TAD (DD 1\nTAD 3) x2") == "Mountain 2, Dog 1, Mountain 3, Dog 1, Mountain 3"
  expect expanded("DD 1 x1") == "Dog 1"
}

test "the other side swaps every left and right, and keeps the order and the holds" {
  expect expanded("TAD (W2 R 5, DD 1, TRI L)~")
    == "Mountain 2, Warrior right 5, Dog 1, Triangle left 3-6, "
      + "Warrior left 5, Dog 1, Triangle right 3-6"
}

test "marks nest, and apply from left to right" {
  expect expanded("W2 R 1 ~ x2") == expanded("W2 R 1, W2 L 1, W2 R 1, W2 L 1")
  expect expanded("W2 R 1 x2 ~") == expanded("W2 R 1, W2 R 1, W2 L 1, W2 L 1")
  expect expanded("(TRI R, W2 R 1 ~) ~") == expanded("TRI R W2 R 1 W2 L 1 TRI L W2 L 1 W2 R 1")
}

test "a mistake in a mark gives its line and what's wrong" {
  expect expanded("TAD\n(TAD\nTAD") == "2: this ( is never closed"
  expect expanded("TAD)") == "1: this ) has no ( before it"
  expect expanded("TAD () x2") == "1: these brackets are empty"
  expect expanded("TRI R\n~") == `2: "~" has to follow a pose or a ) on the same line`
  expect expanded("TAD (x2 TAD)") == `1: "x2" has to follow a pose or a ) on the same line`
  expect expanded("(TAD) 5") == `1: "5" has to follow a pose on the same line`
  expect expanded("TRI R ~~") == "1: one ~ is enough for the other side"
  expect expanded("TRI R TAD ~").starts_with("1: ~ follows nothing that has a side")
  expect expanded("TAD x{each("0", "1.5", "2-3")}").contains("expected 1 or more whole rounds")
  expect expanded("TAD x{each("9223372036854775807", "99999999999999999999")}")
    .ends_with("too many poses to count")
}

test "a mark is refused on its line, only if the class would be too large" {
  class = "TAD\n(TRI R, TAD) {each("x2", "~")}"
  expect expanded(class, max_cues: 5) == expanded(class)
  expect expanded("TAD\n(TRI R, TAD) x2", max_cues: 4) == `2: "x2": that's too many poses to count`
  expect expanded("TAD\n(TRI R, TAD) ~", max_cues: 4) == `2: "~": that's too many poses to count`
}

test "a pose that's written out is refused only if it's one too many" {
  expect expanded("TAD x2\nDD 1", max_cues: 3) == "Mountain 2, Mountain 2, Dog 1"
  expect expanded("TAD x2\nDD 1", max_cues: 2) == `2: "DD": that's too many poses to count`
}

table Token | written: Str | is_trailing: Bool | is_start: Bool {
  comma     | ","          | false             | false
  pose      | "TRI R"      | false             | true
  open      | "("          | false             | true
  close     | ")"          | false             | false
  hold      | "4"          | true              | false
  time      | "0:20-0:30"  | true              | false
  side      | "l"          | true              | false
  repeat    | "x2"         | true              | false
  mirror    | "~"          | true              | false
}

// Returns the first words that have a comma just before them, and a pose or a ( just after.
fn written_in_front(tokens: [Token]) -> Text? {
  for from in 1..tokens.size {
    for to in from + 1..tokens.size {
      if tokens[from - 1] == :comma
          and tokens[from..to].all(token => token.is_trailing)
          and tokens[to].is_start {
        return tokens[from..to].map(token => token.written).join(" ")
      }
    }
  }

  none
}

test "words between a comma and a pose are refused, and any other comma changes nothing" (
  drawn: [(Bool, Token); 4],
) {
  var tokens: List<Token> = [:pose]
  for (has_comma, token) in drawn {
    if has_comma { tokens.push(:comma) }
    tokens.push(token)
  }

  line = tokens.map(token => token.written).join(" ").replace(" , ", each(" , ", ",", ",\u{a0}"))
  class = "TAD,\n{line}\nTAD"
  if written_in_front(tokens) is some(words) {
    expect expanded(class)
      == "2: \"{words}\": holds, sides, repeats and ~ go after their pose or bracket"
  } else {
    expect expanded(class) == expanded(class.replace(",", " "))
  }
}

expect expanded("(".repeat(50_000) + "TAD" + ")".repeat(50_000)) == "Mountain 2"

test "a heading begins a section at the next pose" {
  text = "TAD x2\n  = Flow (x2) ~ # @ 9:00\n\nTRI R ~\n= Rest @ -8:00\n(\nTAD)\n=Rest\nTAD"
  sections = expand(text, poses.parse(pose_text, breath), hour).sections
  expect sections.map(section => copy section.heading.name) == ["Flow (x2) ~", "Rest", "Rest"]
  expect sections.map(section => section.heading.wanted) == [none, 3120, none]
  expect sections.map(section => section.start.cues) == [2, 4, 5]
}

test "a heading that's out of place gives its line and what's wrong" {
  expect expanded("TAD\n= A\n{each("", "# TAD", ",", "= B\nTAD", "=")}")
    == "2: this section has no poses"
  expect expanded("(TAD\n= A\nTAD{each(")", "")}")
    == "2: a heading can't be inside brackets: close the ( on line 1 first"
  expect expanded("TAD = A") == `1: "=" isn't in the pose list`
  expect expanded("TAD\n= A\nx2") == `3: "x2" has to follow a pose or a ) on the same line`
}

test "a time has to be later than the ones before it, however they're written" {
  earlier = "= A @ 0:00\nTAD\n= B @ 30:00\nTAD\n= C\nTAD"
  expect expanded("{earlier}\n= D @ {each("30:00", "-30:00", "29:59", "-59:00")}\nTAD")
    == "7: this time has to be later than the one on line 3"
  expect expanded("{earlier}\n= D @ {each("30:01", "-29:59")}\nTAD") == expanded("TAD x4")
}

type Passage =
  | mountain
  | triangle(Side)
  | both(Passage, Passage)
  | twice(Passage)
  | and_other_side(Passage)

// A mirrored passage begins with a triangle, because ~ needs a pose with a side.
fn as_shorthand(passage: Passage) -> Text {
  match passage {
    :mountain => "TAD"
    :triangle(side) => if side is :left { "TRI L" } else { "TRI R" }
    :both(first, second) => "{as_shorthand(first)}\n{as_shorthand(second)}"
    :twice(inner) => "({as_shorthand(inner)}) x2"
    :and_other_side(inner) => "(TRI R {as_shorthand(inner)}) ~"
  }
}

// The model works on the words alone, and swaps sides by replacing them.
fn in_longhand(passage: Passage) -> Text {
  match passage {
    :mountain => "Mountain 2"
    :triangle(side) => "Triangle {side.name} 3-6"
    :both(first, second) => "{in_longhand(first)}, {in_longhand(second)}"
    :twice(inner) => "{in_longhand(inner)}, {in_longhand(inner)}"
    :and_other_side(inner) => {
      one_side = "Triangle right 3-6, {in_longhand(inner)}"
      other_side = one_side.replace("left", "*").replace("right", "left").replace("*", "right")
      "{one_side}, {other_side}"
    }
  }
}

test "any nesting of marks matches the class written in longhand" (passage: Passage) {
  expect expanded(as_shorthand(passage)) == in_longhand(passage)
}

table NamePart | written: Str  | on_other_side: Str {
  lunge        | "Lunge"       | "Lunge"
  right        | "Right"       | "Left"
  left         | "LEFT"        | "RIGHT"
  upright      | "upright"     | "upright"
  cleft        | "Cleft"       | "Cleft"
  side_angle   | "Side Angle"  | "Side Angle"
  right_angle  | "Right Angle" | "Right Angle"
}

test "a mirrored name is true of the other side, or else the ~ is refused" (
  first: NamePart,
  rest: List<NamePart>,
  has_sides: Bool,
) {
  parts = [first] + rest.first_items(2)
  gap = each(" ", "-", ", ", " (", "\u{a0}")
  name = parts.map(piece => piece.written).join(gap)
  other_name = parts.map(piece => piece.on_other_side).join(gap)
  (sided, pose) = if has_sides { ("sided", "P R") } else { ("", "P") }
  list = poses.parse("{pose_text}\nP | {name} | floor | {sided} | 1", breath)

  for class in ["({pose} TRI R) ~", "(TRI R ({pose} TAD) x2) ~"] {
    if name == other_name {
      expect expand(class, list, hour).steps.any(step => step.pose.name == name)
    } else {
      expect expand(class, list, hour) fails Mistake { line: 1, .. }
    }
  }

  // Outside the mirrored passage, any name will do.
  expect expand("{pose} TRI R ~ {pose} x2", list, hour).cues.size == 5
}

table Between         | written: Str | is_space: Bool | is_hyphen: Bool {
  space               | " "          | true           | false
  no_break_space      | "\u{a0}"     | true           | false
  hyphen              | "-"          | false          | true
  typeset_hyphen      | "\u{2010}"   | false          | true
  non_breaking_hyphen | "\u{2011}"   | false          | true
  dash                | "–"          | false          | false
  comma               | ","          | false          | false
  full_stop           | "."          | false          | false
  bracket             | "("          | false          | false
  digit               | "2"          | false          | false
}

test "right is a side, unless just spaces or just a hyphen join it to angle" (
  first: Between,
  rest: List<Between>,
) {
  gap = [first] + rest.first_items(2)
  (before, after) = each(("", ""), ("Half ", " Pose"), ("Right Angle, ", "!"))
  word = each("Angle", "ANGLE", "Angled", "Leg")
  name = "{before}Right{gap.map(piece => piece.written).join("")}{word}{after}"
  list = poses.parse("P | {name} | floor | sided | 1", breath)
  is_joined = gap.all(piece => piece.is_space) or (gap.size == 1 and first.is_hyphen)
  if is_joined and word.equals_no_case_ascii("angle") {
    expect expand("P R ~", list, hour).cues.size == 2
  } else {
    expect expand("P R ~", list, hour) fails Mistake { line: 1, .. }
  }
}

test "no jumble of words crashes the reader" (picks: [u8; 12]) {
  vocabulary = [
    "TAD", "TRI", "TRI R", "L", "3", "2-4", "(", ")", "~", "x2", "\n", "#", "é", "\n=", "@ 1:00",
  ]
  _ = expanded(picks.map(pick => vocabulary[pick % vocabulary.size]).join(" "))
}
