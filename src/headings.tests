// The name and the wanted start in a class of an hour, or else the mistake.
fn described(text: Str) -> Text {
  heading = parse(Line { number: 7, text }, 3600) catch e { return "{e.line}: {e.message}" }
  if heading.wanted is some(seconds) { "{heading.name} at {seconds}" } else { heading.name }
}

test "the name is any text up to the first @, trimmed" {
  expect described("=Warm-up") == "Warm-up"
  expect described("=\u{a0} Standing, both sides (slowly) ~ x2")
    == "Standing, both sides (slowly) ~ x2"
  expect described("== 5:00 ==\t@ 0:01") == "= 5:00 == at 1"
  expect described(each("=", "= @ 1:00", "=\u{a0}@")) == "7: this heading needs a name"
}

test "a time counts from the start, or with a minus from the end" {
  expect described("= Floor{each("@30:05", " @\u{a0}030:05", " @ -29:55")}") == "Floor at 1805"
  expect described("= Floor @ {each("0:00", "-60:00")}") == "Floor at 0"
  expect described("= Floor @ {each("59:59", "-0:01")}") == "Floor at 3599"
}

test "a time in any other form is refused" {
  time = each(
    "",
    "5",
    "5:",
    ":30",
    "5:0",
    "5:000",
    "5:60",
    "5:-1",
    "5:+1",
    "5.00",
    "0:05:00",
    "+5:00",
    "--5:00",
    "- 5:00",
    "–5:00",
    "5 :00",
    "5: 00",
    "5:00 pm",
    "5:00 @ 6:00",
    "٥:00",
  )
  expect described("= Floor @ {time}")
    == "7: \"{time}\": expected a time such as 30:00, or -8:00 to count back from the end"
}

test "a time outside the class is refused, however far" {
  time = each("60:01", "9223372036854775807:59", "99999999999999999999:00", "{"9".repeat(40)}:00")
  expect described("= Floor @ -{time}") == "7: \"-{time}\": that's before the class starts"
  for late in [time, "60:00", "-0:00"] {
    expect described("= Floor @ {late}") == "7: \"{late}\": that's at or after the end of the class"
  }
}

type Digit = Int where 0 <= it <= 9

test "a name may end in a time only if the heading has an @" (
  minutes: u8,
  tens: Digit,
  ones: Digit,
) {
  before = each("", "Rest ", "Rest", "Rest -", "Rest –", "Ruhe é", "1:00-")
  name = "{before}{minutes}:{tens}{ones}{each("", "\u{200e}", "\u{a0}\u{200f}")}"
  expect described("= {name}")
    == if tens <= 5 {
      "7: this name ends in a time: to start the section then, put @ before it"
    } else {
      name
    }

  expect described("= {name} @ 0:01") == "{name} at 1"
  for longer in ["{name} flow", "({name})", "{name}0"] { expect described("= {longer}") == longer }
}

test "a name that ends in any other number is just a name" {
  name = each("Flow 2", "Flow #2", "1:1", "Part 1:5", "Rest :30", "Rest 2.00", "é:30", "é30", "2")
  expect described("= {name}") == name
}

test "no text crashes the reader" (text: Text) { _ = described("={each("", "a@", "a@1:")}{text}") }
