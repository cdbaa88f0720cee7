fn usable(parsed: Parsed) -> Written {
  :usable(hold) = parsed else panic("the hold has a count")
  hold
}

expect usable(parse("5", 5)).limits == Limits { shortest: 5, longest: 5 }
expect usable(parse("4-8", 5)).limits == Limits { shortest: 4, longest: 8 }
expect usable(parse("4–8", 5)).limits == Limits { shortest: 4, longest: 8 }

test "a hold that isn't whole breaths in order is refused" {
  expect parse(each("", "2.5", "-3", "3-", "+3", "1-2-3", "five"), 5) fails :malformed
  expect parse(each("0", "0-4"), 5) fails :zero
  expect parse("8-4", 5) fails :backward
  expect parse("9223372036854775808", 5) fails :too_large
}

test "any limits can be written, and mean the same at every pace" (
  limits: Limits,
  breath: BreathSeconds,
) {
  expect usable(parse("{limits.shortest}-{limits.longest}", breath)).limits == limits
}

fn fixed(breaths: Breaths) -> Limits { Limits { shortest: breaths, longest: breaths } }

test "a time is turned into breaths at the given pace" {
  expect usable(parse(each("5:00", "005:00", "5:00-5:00"), 5)).limits == fixed(60)
  expect usable(parse("5:00", 4)).limits == fixed(75)
  expect usable(parse(each("0:40-1:20", "0:40–01:20"), 4)).limits
    == Limits { shortest: 10, longest: 20 }
}

test "just one time, or two equal ones, are kept as a single time" {
  expect usable(parse(each("0:31", "0:31-0:31", "0:31–00:31"), 5)).single_time == 31
  expect usable(parse(each("6", "6-6", "0:29-0:31", "0:30-1:00"), 5)).single_time is none
}

test "any limits can be written as times" (limits: Limits, breath: BreathSeconds) {
  times = [limits.shortest, limits.longest].map(breaths => {
    seconds = i128(breaths) * breath
    "{seconds / 60}:{Int(seconds % 60).zero_pad(2)}"
  })

  expect usable(parse(times.join("-"), breath)).limits == limits
}

test "a hold that isn't times in order is refused, at any pace" {
  breath = each(1, 5, 600)
  for word in ["0:00", "00:00-1:00", "0:00-0:00"] { expect parse(word, breath) fails :zero_time }
  for word in ["2:00-1:00", "0:32-0:31", "1:00-0:00"] {
    expect parse(word, breath) fails :backward_times
  }

  for word in ["8-1:00", "1:00-80", "8–1:00"] { expect parse(word, breath) fails :mixed }
  for word in [
    "1:5", "1:60", ":30", ":", "-1:00", "1:00-", "1:00-1:60", "1:00-2:00-3:00", "1.5:00",
  ] {
    expect parse(word, breath) fails :malformed_time
  }

  expect parse("{"9".repeat(each(25, 40))}:00", breath) fails :too_large
}

test "a range of times keeps just the counts that last within it" {
  expect usable(from_times(60, 120, 5)).limits == Limits { shortest: 12, longest: 24 }
  expect usable(from_times(60, 120, 7)).limits == Limits { shortest: 9, longest: 17 }
  expect usable(from_times(1, 14, 5)).limits == Limits { shortest: 1, longest: 2 }
  expect usable(from_times(31, 39, 5)).limits == fixed(7)
}

test "a time between two counts takes the nearer, or the shorter in a tie, but never 0" {
  expect usable(from_times(60, 60, 7)).limits == fixed(9)
  expect usable(from_times(30, 30, 7)).limits == fixed(4)
  expect usable(from_times(30, 30, 4)).limits == fixed(7)
  expect usable(from_times(1, 1, each(5, Int.max_value()))).limits == fixed(1)
}

test "a range between two counts has no count" {
  expect from_times(each(31, 32), each(33, 34), 5) is :no_count(NoCount { fewer: 6, .. })
  expect from_times(1, 2, each(5, Int.max_value())) is :no_count(NoCount { fewer: 0, .. })
}

test "long times are refused only if their breaths can't be counted" {
  most = i128(Int.max_value()) * 5
  expect usable(from_times(5, most + 4, 5)).limits
    == Limits { shortest: 1, longest: Int.max_value() }
  expect from_times(5, most + 5, 5) fails :too_large
  expect usable(from_times(most + 2, most + 2, 5)).limits == fixed(Int.max_value())
  expect from_times(most + 3, most + 3, 5) fails :too_large
  expect from_times(most + 1, most + 2, 5) is :no_count(NoCount { .. })
  expect from_times(most + 6, most + 7, 5) fails :too_large
}
