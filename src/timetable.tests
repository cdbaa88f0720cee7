import ./poses
import ./shorthand

const pose_text = """
  TAD | Mountain | standing
  W2  | Warrior  | standing | sided
  DD  | Dog      | between
  SAV | Corpse   | floor
  """

fn planned(text: Str, length: Size, breath: BreathSeconds = 5) -> Timetable {
  plan(shorthand.expand(text, poses.parse(pose_text, breath), length), length, breath)
}

fn Timetable.breaths(self) -> List<Int> { @entries.map(entry => Int(entry.breaths)) }

test "each pose starts when the one before it ends" {
  timetable = planned("TAD 2, W2 R 3-8 ~", 60)
  expect timetable.breaths() == [2, 5, 5]
  expect timetable.entries.map(entry => entry.start) == [0, 10, 35]
  expect timetable.outcome() == :exact
}

test "both sides and all rounds keep the same count, even if time is left over" {
  timetable = planned("W2 R 1-9 ~ x2", 75)
  expect timetable.breaths() == [3, 3, 3, 3]
  expect timetable.outcome() == :early(15)
}

test "sides that are written out by hand stay even too" {
  expect planned("W2 R 3-8, DD 1, W2 L 3-8", 60).breaths() == [5, 1, 5]
  expect planned("W2 R 3-4, DD 1, W2 L 7-8", 65).breaths() == [4, 1, 8]
  expect planned("TAD 3-8, DD 1, TAD 3-8", 60).outcome() == :exact
}

test "sides that are written out with different limits are fitted separately" {
  expect planned("W2 R 3-8, W2 L 3-9", 75).breaths() == [7, 8]
  expect planned("W2 R 3-8, W2 L 3-8", 75).breaths() == [7, 7]
}

test "a pose with sides keeps one count wherever it has the same limits" {
  expect planned("W2 R 1-9 ~, DD 1, W2 R 1-9", 60).breaths() == [3, 3, 1, 3]
}

test "a pose with sides shares its count across a heading, unless that has a time" {
  expect planned("W2 R 3-8\n= Left\nW2 L 3-8", 75).breaths() == [7, 7]
  expect planned("W2 R 3-8\n= Left @ 0:35\nW2 L 3-8", 75).breaths() == [7, 8]
  expect planned("= Right @ 0:00\nW2 R 3-8\n= Left\nW2 L 3-8", 75).breaths() == [7, 7]
}

test "part of a breath is never used" {
  expect planned("SAV 1-99", 60, breath: 7).outcome() == :early(4)
  expect planned("SAV 9-99", 60, breath: 7).outcome() == :over(3)
}

test "a class that can't fit keeps every pose, at its shortest" {
  timetable = planned("TAD 4-6, W2 R 5-8 ~, SAV 10", 60)
  expect timetable.breaths() == [4, 5, 5, 10]
  expect timetable.outcome() == :over(60)
}

expect planned("SAV 9223372036854775807", 60) fails TooLong {}
expect planned("SAV 1-9223372036854775807", 60).breaths() == [12]

fn marks(text: Str) -> List<Abrupt?> { planned(text, 60).entries.map(entry => entry.abrupt) }

test "only a move straight between standing and the floor is abrupt" {
  expect marks("SAV 1, SAV 1, TAD 1, W2 R 1, SAV 1") == [none, none, :up, none, :down]
  expect marks("TAD 1, DD 1, SAV 1, DD 1, TAD 1").all(mark => mark is none)
}

test "the move into another round or the other side can be abrupt" {
  passage = "(W2 R 1, DD 1, SAV 1) {each("x2", "~")}"
  expect marks(passage) == [none, none, none, :up, none, none]
}
