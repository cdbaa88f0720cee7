// What the pose list and the class have in common: lines, comments and the words of the shorthand.
import unicode

// Something that the teacher has to correct in one of her files.
pub data Mistake { line: Int, message: Text }

pub data Line { number: Int, text: Text }

pub fn Line.mistake(self, message: Str) -> Mistake { Mistake { line: @number, message } }

// Returns the lines that say something, without their comments.
pub fn lines(text: Str) -> List<Line> {
  var found = List<Line>()
  for index, line in with_plain_breaks(text).lines() {
    content = unicode.trim(without_comment(unicode.trim(line)))
    if not content.is_empty() { found.push(Line { number: index + 1, text: content }) }
  }

  found
}

pub fn is_heading(text: Str) -> Bool { text.starts_with("=") }

// A # begins a comment, unless it's straight before a digit in a heading's name.
fn without_comment(line: Str) -> Str {
  if not is_heading(line) { return line.cut('#').0 }
  name = line.cut('@').0
  for at, byte in line.bytes {
    is_in_name = name.get(at + 1) is some(next) and next.is_digit()
    if byte == '#' and not is_in_name { return line[..at] }
  }

  line
}

// Text pasted from a word processor can have other line breaks. If one were missed, a comment
// before it would swallow the poses after it.
fn with_plain_breaks(text: Str) -> Text {
  var plain = text.replace("\r\n", "\n")
  for other in ["\r", "\u{b}", "\u{c}", "\u{85}", "\u{2028}", "\u{2029}"] {
    plain = plain.replace(other, "\n")
  }

  plain
}

// A name without its direction marks, which are invisible, or the spaces around it.
pub fn visible_part(name: Str) -> Text {
  unicode.trim(name.replace("\u{200e}", "").replace("\u{200f}", "").replace("\u{61c}", ""))
}

// Splits at spaces and commas. A bracket or a ~ is a word even if it touches its neighbors.
pub fn words(text: Str) -> List<Text> {
  spaced = text.replace(",", " ").replace("(", " ( ").replace(")", " ) ").replace("~", " ~ ")
  unicode.words(spaced).map(word => copy word)
}

pub type Side = left | right
pub type Word = open | close | mirror | repeat(digits: Text) | side(Side) | hold | abbreviation

// A word that only looks like a hold, such as 2.5 or :30, counts as one, so that its error is about
// holds. An abbreviation may still begin with a digit, as 3LD does.
pub fn classify(word: Str) -> Word {
  claim (result == :open) == (word == "(") and (result == :close) == (word == ")")
  claim (result == :mirror) == (word == "~")
  claim (result == :side(:left)) == (word == "L" or word == "l")
  claim (result == :side(:right)) == (word == "R" or word == "r")
  claim if result is :repeat(digits) {
    word == "x{digits}" or word == "X{digits}" or word == "×{digits}"
  }

  match word {
    "(" => :open
    ")" => :close
    "~" => :mirror
    "L" | "l" => :side(:left)
    "R" | "r" => :side(:right)
    else => {
      count = word.strip_prefix("x") else word.strip_prefix("X") else word.strip_prefix("×")
      if count is some(digits) and is_numeric(digits) and not digits.has(':') {
        return :repeat(digits)
      }

      if is_numeric(word) { :hold } else { :abbreviation }
    }
  }
}

fn is_numeric(text: Str) -> Bool {
  not text.is_empty() and text.char_list().all(c => c is '0'..='9' | '-' | '–' | '.' | ':')
}

pub fn is_digits(word: Str) -> Bool {
  not word.is_empty() and word.bytes.all(byte => byte.is_digit())
}
