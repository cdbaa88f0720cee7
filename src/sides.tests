import ./poses
import ./shorthand

const pose_text = """
  W2   | Warrior  | standing | sided
  LOW  | Warrior  | between  | sided | 1
  BOTH | Warrior  | standing
  TRI  | Triangle | standing | sided
  """

// Each pose's name, right total and left total, in a class of 20 breaths.
fn added_up(text: Str, list: Str = pose_text) -> List<(Text, Int, Int)> {
  class = shorthand.expand(text, poses.parse(list, 5), 100)
  totals_by_name(class, timetable.plan(class, 100, 5).entries)
    .map((name, totals) => (copy name, totals.right, totals.left))
}

test "the fitted breaths of each side are added up over the whole class" {
  expect added_up("W2 R 2 x3, W2 L 4, W2 R 1") == [("Warrior", 7, 4)]
  expect added_up("W2 R 1-99, W2 L 4") == [("Warrior", 16, 4)]
}

test "lines of the pose list with the same name are one pose" {
  expect added_up("LOW R x3, W2 L 3") == [("Warrior", 3, 3)]
}

test "a row without a side counts toward neither the totals nor the order" {
  expect added_up("BOTH 5").is_empty()
  expect added_up("BOTH 5, TRI L 2, W2 R 3, TRI R 1") == [("Triangle", 1, 2), ("Warrior", 3, 0)]
}

fn with_names(first: Str, second: Str) -> List<(Text, Int, Int)> {
  added_up("A R 1, B L 2", "A | {first} | floor | sided\nB | {second} | floor | sided")
}

test "names are compared exactly as the table prints them" {
  expect with_names("Tree", "tree") == [("Tree", 1, 0), ("tree", 0, 2)]
  expect with_names("Tree", each("Tree\u{200f}", "Tree \u{200e}")) == [("Tree", 1, 2)]
  expect with_names("Half\tMoon", "Half\u{1b}Moon") == [("Half\u{fffd}Moon", 1, 2)]
}
