import ./clock

fn usable(
  shortest: holds.Breaths,
  longest: holds.Breaths,
  single_time: clock.Seconds? = none,
) -> holds.Parsed {
  :usable(holds.Written { limits: Limits { shortest, longest }, single_time })
}

test "a pose has a name and a level, and may have sides and a usual hold" {
  list = parse(
    "TAD | Mountain | standing\nW2|Warrior II|Standing|sided|4-8\nDD | Dog | between | | 5",
    5,
  )
  expect list.find("TAD") == Listed { name: "Mountain", level: :standing }
  expect list.find("w2")
    == Listed { name: "Warrior II", level: :standing, has_sides: true, usual_hold: usable(4, 8) }

  expect list.find("DD")?.usual_hold == usable(5, 5)
  expect list.find("W1") is none
}

expect parse("ŚAV | Śavāsana | floor", 5).find("śav")?.name == "Śavāsana"

test "a usual hold can be a time" {
  list = parse("SAV | Savasana | floor | 5:00\nPIG | Pigeon | floor | sided | 1:00-2:00", 4)
  expect list.find("SAV")?.usual_hold == usable(75, 75, single_time: 300)
  expect list.find("PIG")?.usual_hold == usable(15, 30)
}

test "two lines are one pose just if all else is the same, and their usual holds come to the same" {
  // At 5 seconds a breath, the holds in each group come to the same.
  groups: List<List<Str>> = [
    [""],
    ["6", "0:30", "0:31", "0:29-0:31"],
    ["6-7", "0:30-0:35"],
    ["0:31-0:33", "0:32-0:34"],
    ["0:36-0:38"],
  ]

  (a, b) = (each(0..groups.size), each(0..groups.size))
  other = each("One | floor | sided", "Two | floor | sided", "One | between | sided", "One | floor")
  for first in groups[a] {
    for second in groups[b] {
      list = parse("A | One | floor | sided | {first}\nB | {other} | {second}", 5)
      is_one_pose = a == b and other == "One | floor | sided"
      expect (list.find("A")?.pose() == list.find("B")?.pose()) == is_one_pose
    }
  }
}

fn mistake_in(text: Str) -> Text {
  _ = parse(text, 5) catch e { return "{e.line}: {e.message}" }
  "no mistake"
}

test "a mistake gives its line and what's wrong" {
  expect mistake_in("A | One | floor\n\na | Two | floor") == `3: "a" is already in the list`
  expect mistake_in("A | One").starts_with("1: expected a line such as")
  expect mistake_in("A | | floor") == `1: "A" needs a name`
  expect mistake_in("A | One | up") == `1: expected standing, floor or between, but found "up"`
  expect mistake_in("A | One | floor | 1 | {each("2", "0:05")}")
    == "1: One has more than one usual hold"
  expect mistake_in("A | One | floor | 8-4") == `1: "8-4": a range needs the smaller number first`
  expect mistake_in("A | One | floor | sides")
    == `1: expected sided or a hold such as 5 or 4-8, but found "sides"`
}

test "an abbreviation that a class couldn't use is refused" {
  abbreviation =
    each("", "L", "r", "5", "4-8", "1:00", ":", "1:2-.", "x2", "~", "A B", "A,B", "A(", "A~")
  expect mistake_in("{abbreviation} | One | floor").contains("can't be an abbreviation")
}

test "an abbreviation can't begin as a heading does" {
  expect mistake_in("A= | One | floor\n =A | Two | floor")
    == `2: "=A" can't be an abbreviation: = begins a heading`
}

test "no text crashes the reader" (text: Text) { _ = mistake_in(text) }

test "each pose of a drawn list is found as it was written" (
  drawn: [(Level, Bool, Limits?, Bool)],
) {
  var text = "", expected = List<Listed>()
  for at, (level, has_sides, usual, is_hold_first) in drawn {
    sided = if has_sides { "sided" } else { "" }
    hold = if usual is some(limits) { "{limits.shortest}-{limits.longest}" } else { "" }
    details = if is_hold_first { "{hold} | {sided}" } else { "{sided} | {hold}" }
    text.add("P{at} | Pose, no. {at} | {level.name} | {details}\n")
    usual_hold = usual.map(limits => usable(limits.shortest, limits.longest))
    expected.push(Listed { name: "Pose, no. {at}", level, has_sides, usual_hold })
  }

  list = parse(text, 5)
  for at, listed in expected { expect list.find("p{at}") == listed }
  expect list.find("p{expected.size}") is none
}
