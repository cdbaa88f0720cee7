test "comments and blank lines are skipped, and still counted" {
  expect lines("\u{feff}# title\r\n\r\n  DD 5 # breathe\r\nTAD")
    == [Line { number: 3, text: "DD 5" }, Line { number: 4, text: "TAD" }]
}

test "a comment ends at any kind of line break" {
  line_break = each("\n", "\r\n", "\r", "\u{b}", "\u{c}", "\u{85}", "\u{2028}", "\u{2029}")
  expect lines("# rest{line_break}SAV") == [Line { number: 2, text: "SAV" }]
}

expect words("(W2 R 4-8,DD\u{a0}5)x2~") == ["(", "W2", "R", "4-8", "DD", "5", ")", "x2", "~"]

test "each kind of word is recognized" {
  expect classify(each("x3", "X3", "×3")) == :repeat("3")
  expect classify(each("5", "4-8", "2.5", "-1")) == :hold
  expect classify(each("W2", "3LD", "x", "XL", "Rest", "1/2")) == :abbreviation
  expect classify(each("l", "L")) == :side(:left)
  expect classify(each("r", "R")) == :side(:right)
}
