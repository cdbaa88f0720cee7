// How long the teacher allows a pose to be held.
import ./clock { Seconds }

pub type Breaths = Int where it >= 1
pub type BreathSeconds = Int where it >= 1, "has to be at least 1"

// A fixed hold is one whose two limits are the same.
pub data Limits { shortest: Breaths, longest: Breaths } where shortest <= longest

pub table Problem | message: Str {
  zero            | "a hold needs at least 1 breath"
  backward        | "a range needs the smaller number first"
  too_large       | "that's too many breaths to count"
  malformed       | "expected whole breaths, such as 5 or 4-8"
}

pub fn Limits.is_adjustable(self) -> Bool { @shortest < @longest }

// Whether a word is one number that's both limits, or the two limits with a dash between them.
pub spec fn spells(word: [u8], limits: Limits) -> Bool {
  plain = word.replace("–", "-")
  (parsed_int(plain) == limits.shortest and limits.longest == limits.shortest)
    or any dash in 0..plain.size {
      plain[dash] == '-'
        and parsed_int(plain[..dash]) == limits.shortest
        and parsed_int(plain[dash + 1..]) == limits.longest
    }
}

// Reads "5" or "4-8". An en dash will do too, since word processors put one in a range.
pub fn parse(word: Str) -> Limits {
  claim if succeeds { spells(word, result) }

  plain = word.replace("–", "-")
  (first, second) = plain.cut('-')
  shortest = parse_breaths(first)
  longest = parse_breaths(second else first)
  if shortest > longest { fail Problem.backward }
  Limits { shortest, longest }
}

fn parse_breaths(digits: Str) -> Breaths {
  if digits.is_empty() or not digits.bytes.all(byte => byte.is_digit()) { fail Problem.malformed }
  number = digits.to_int() else fail Problem.too_large
  Breaths.of(number) else fail Problem.zero
}

// Returns the counts that last from `least` to `most`. If there are none, it's the one count that
// comes nearest, or the shorter of two that are equally near.
pub fn from_times(least: Seconds, most: Seconds, breath: BreathSeconds) -> Limits {
  require 1 <= least <= most

  rounded_up = (least - 1) / breath + 1
  rounded_down = most / breath
  if rounded_up <= rounded_down {
    return Limits { shortest: as_breaths(rounded_up), longest: as_breaths(rounded_down) }
  }

  too_short_by = least % breath
  too_long_by = breath - most % breath
  is_shorter_best = rounded_down >= 1 and too_short_by <= too_long_by
  nearest = as_breaths(if is_shorter_best { rounded_down } else { rounded_up })
  Limits { shortest: nearest, longest: nearest }
}

fn as_breaths(count: i128) -> Breaths {
  require count >= 1

  Breaths.of(count) else fail Problem.too_large
}
