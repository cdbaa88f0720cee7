expect parse(each("5:07", "005:07", "{"0".repeat(50)}5:07")) == 307
expect parse("0:00") == 0

type SecondsPastMinute = Int where 0 <= it <= 59

test "any minutes and seconds can be written" (minutes: u64, seconds: SecondsPastMinute) {
  expect parse("{minutes}:{seconds.zero_pad(2)}") == i128(minutes) * 60 + seconds
}

test "a time in any other form is refused" {
  time =
    each("", "5", ":", "5:", ":30", "1:5", "1:60", "1:000", "1:+5", "-1:00", "1.5:00", "1:00:00")
  expect parse(time) fails :malformed
}

expect parse("{"9".repeat(each(37, 38, 39))}:00") fails :too_large
