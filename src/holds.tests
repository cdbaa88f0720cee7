expect parse("5") == Limits { shortest: 5, longest: 5 }
expect parse("4-8") == Limits { shortest: 4, longest: 8 }
expect parse("4–8") == Limits { shortest: 4, longest: 8 }

test "a hold that isn't whole breaths in order is refused" {
  expect parse(each("", "2.5", "-3", "3-", "+3", "1-2-3", "five")) fails :malformed
  expect parse(each("0", "0-4")) fails :zero
  expect parse("8-4") fails :backward
  expect parse("9223372036854775808") fails :too_large
}

test "any limits can be written" (limits: Limits) {
  expect parse("{limits.shortest}-{limits.longest}") == limits
}
