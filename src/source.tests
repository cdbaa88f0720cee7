test "comments and blank lines are skipped, and still counted" {
  expect lines("\u{feff}# title\r\n\r\n  DD 5 # breathe\r\nTAD")
    == [Line { number: 3, text: "DD 5" }, Line { number: 4, text: "TAD" }]
}

test "a comment ends at any kind of line break" {
  line_break = each("\n", "\r\n", "\r", "\u{b}", "\u{c}", "\u{85}", "\u{2028}", "\u{2029}")
  expect lines("# rest{line_break}SAV") == [Line { number: 2, text: "SAV" }]
}

expect words("(W2 R 4-8,DD\u{a0}5)x2~") == ["(", "W2", "R", "4-8", "DD", "5", ")", "x2", "~"]

test "each kind of word is recognized" {
  expect classify(each("x3", "X3", "×3")) == :repeat("3")
  expect classify(each("5", "4-8", "2.5", "-1", "5:00", "1:00–2:00", ":30", ":")) == :hold
  expect classify(each("W2", "3LD", "x", "XL", "Rest", "1/2", "x1:00", "X:", "A:1"))
    == :abbreviation
  expect classify(each("l", "L")) == :side(:left)
  expect classify(each("r", "R")) == :side(:right)
}

// The proofs begin with the words, so these two check that splitting loses nothing.
test "words keep every character but spaces and commas" (text: Text, picks: [u8]) {
  pieces = ["(", ")", "~", ",", " ", "\t", "\u{a0}", "W2", "4-8", text]
  line = picks.map(pick => pieces[pick % pieces.size]).join("")
  found = words(line)
  expect found.join("").char_list() == line.char_list().filter(c => not c.is_space() and c != ',')
  expect found.all(word => word.size == 1 or not word.bytes.any(byte => byte is '(' | ')' | '~'))
}

type Break = lf | cr_lf | line_separator

test "every line with a pose is kept, under its own number" (drawn: [(Bool, Bool, Break)]) {
  var text = "", expected = List<Line>()
  for index, (has_pose, has_comment, ending) in drawn {
    if has_pose {
      text.add(" DD {index} ")
      expected.push(Line { number: index + 1, text: "DD {index}" })
    }

    if has_comment { text.add("# TAD # SAV") }
    text.add(match ending {
      :lf => "\n"
      :cr_lf => "\r\n"
      :line_separator => "\u{2028}"
    })
  }

  expect lines(text) == expected
}

test "a line keeps all but its comment, and only a heading's name can have a # in it" (
  picks: [u8; 4],
  is_heading: Bool,
  has_time: Bool,
) {
  pieces = ["Flow", " ", "#2", "#10", "é", "3"]
  name = "{picks.map(pick => pieces[pick % pieces.size]).join("")}A"
  time = if has_time { " @ 1:00" } else { "" }
  kept = if is_heading { "={name}{time}" } else { "DD {name.replace("#", "")}{time}" }
  comment = each("", "#", " # 2", "##2", " #two @ 2:00", " #٢", "# a #2", "#2", " #3 @ 2:00")
  is_in_name = is_heading and not has_time and (comment == "#2" or comment == " #3 @ 2:00")
  text = if is_in_name { kept + comment } else { kept }
  expect lines("{each("", " \u{a0}")}{kept}{comment}") == [Line { number: 1, text }]
}
