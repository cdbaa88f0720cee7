// A line of the class that begins a section, and may say when it should start:
//
//     = Savasana @ -8:00
import unicode
import ./clock
import ./source { Line }

// `wanted` is in seconds from the start of the class, however it was written.
pub data Heading { line: Int, name: Text, wanted: Size? }

// `length` is the class's, in seconds.
pub fn parse(line: Line, length: Size) -> Heading {
  claim if succeeds { (result.wanted is not none) == line.text.has('@') }
  claim if succeeds and result.wanted is some(start) { start < length }

  (before, after) = line.text.trim_prefix("=").cut('@')
  name = unicode.trim(before)
  visible = source.visible_part(name)
  if visible.is_empty() { fail line.mistake("this heading needs a name") }
  if after is none and ends_in_time(visible) {
    fail line.mistake("this name ends in a time: to start the section then, put @ before it")
  }

  time = unicode.trim(after else return Heading { line: line.number, name, wanted: none })
  wanted = parse_time(time, length) catch e { fail line.mistake("\"{time}\": {e.message}") }
  Heading { line: line.number, name, wanted }
}

// Every time ends in a shortest one, with just one digit of minutes.
fn ends_in_time(name: Str) -> Bool {
  _ = clock.parse(name.last_bytes("0:00".size)) catch _ { return false }
  true
}

table Problem | message: Str {
  malformed   | "expected a time such as 30:00, or -8:00 to count back from the end"
  too_early   | "that's before the class starts"
  too_late    | "that's at or after the end of the class"
}

fn parse_time(time: Str, length: Size) -> Size {
  counts_back = time.starts_with("-")
  written = clock.parse(time.trim_prefix("-")) catch e {
    if e is :malformed { fail Problem.malformed }

    // A time that can't be counted is longer than any class.
    fail if counts_back { Problem.too_early } else { Problem.too_late }
  }

  start = if counts_back { length - written } else { written }
  if start < 0 { fail Problem.too_early }
  if start >= length { fail Problem.too_late }
  Size(start)
}
