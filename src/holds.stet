// How long the teacher allows a pose to be held.
import ./clock { Seconds }
import ./source { is_digits }

pub type Breaths = Int where it >= 1
pub type BreathSeconds = Int where it >= 1, "has to be at least 1"

// A fixed hold is one whose two limits are the same.
pub data Limits { shortest: Breaths, longest: Breaths } where shortest <= longest

// A hold as the teacher wrote it. `single_time` is there for one time, or two equal ones.
pub data Written { limits: Limits, single_time: Seconds? = none }

// A well-formed range of times may have no count inside it. That's only a mistake where a class
// uses the hold, so it's a result and not a Problem.
pub type Parsed = usable(Written) | no_count(NoCount)

pub table Problem | message: Str {
  zero            | "a hold needs at least 1 breath"
  backward        | "a range needs the smaller number first"
  too_large       | "that's too many breaths to count"
  malformed       | "expected whole breaths, such as 5 or 4-8"
  zero_time       | "a hold has to be longer than 0:00"
  backward_times  | "a range needs the shorter time first"
  mixed           | "a range needs times at both ends, or breaths at both"
  malformed_time  | "expected minutes and seconds, such as 5:00 or 1:00-2:00"
}

// A range of times that falls between the counts `fewer` and `fewer + 1`, at this pace.
pub data NoCount { fewer: Int, breath: BreathSeconds }

pub fn NoCount.message(self) -> Text {
  more = @describe(i128(@fewer) + 1)
  nearest = if @fewer == 0 { "is {more}" } else { "are {@describe(@fewer)} and {more}" }
  "no whole number of breaths lasts within that range: the nearest {nearest}"
}

fn NoCount.describe(self, count: i128) -> Text {
  breaths = if count == 1 { "breath" } else { "breaths" }
  "{count} {breaths} ({clock.text(count * @breath)})"
}

pub fn Limits.is_adjustable(self) -> Bool { @shortest < @longest }

// Whether a word is one number that's both limits, or the two limits with a dash between them.
pub spec fn spells(word: [u8], limits: Limits) -> Bool {
  plain = word.replace("–", "-")
  (parsed_int(plain) == limits.shortest and limits.longest == limits.shortest)
    or any dash in 0..plain.size {
      plain[dash] == '-'
        and parsed_int(plain[..dash]) == limits.shortest
        and parsed_int(plain[dash + 1..]) == limits.longest
    }
}

// The same for one time or two, with the hold that they come to.
spec fn spells_in_times(word: [u8], breath: Int, hold: Written) -> Bool {
  plain = word.replace("–", "-")
  come_to(plain, plain, breath, hold) or any dash in 0..plain.size {
    plain[dash] == '-' and come_to(plain[..dash], plain[dash + 1..], breath, hold)
  }
}

spec fn come_to(first: [u8], second: [u8], breath: Int, hold: Written) -> Bool {
  clock.seconds_in(first) is some(least)
    and clock.seconds_in(second) is some(most)
    and 0 < least <= most
    and are_counts_for(least, most, breath, hold.limits)
    and (if least == most { hold.single_time == least } else { hold.single_time is none })
}

// Reads "5", "4-8", "5:00" or "1:00-2:00". An en dash will do too, since word processors put one in
// a range.
pub fn parse(word: Str, breath: BreathSeconds) -> Parsed {
  claim if succeeds and not word.has(':') {
    result is :usable(hold) and spells(word, hold.limits) and hold.single_time is none
  }

  claim if succeeds and word.has(':') and result is :usable(hold) {
    spells_in_times(word, breath, hold)
  }

  plain = word.replace("–", "-")
  (first, second) = plain.cut('-')
  if word.has(':') { return parse_times(first, second else first, breath) }
  shortest = parse_breaths(first)
  longest = parse_breaths(second else first)
  if shortest > longest { fail Problem.backward }
  :usable(Written { limits: Limits { shortest, longest } })
}

// Changing the pace never changes a hold that I wrote in breaths.
pub proof fn pace_leaves_breaths_alone(word: Str, pace: BreathSeconds, other: BreathSeconds) {
  require not word.has(':')
  claim if parse(word, pace) returns hold { parse(word, other) == hold }
}

fn parse_breaths(digits: Str) -> Breaths {
  if not is_digits(digits) { fail Problem.malformed }
  number = digits.to_int() else fail Problem.too_large
  Breaths.of(number) else fail Problem.zero
}

// The times are compared before they're rounded, so that a slip is refused at every pace.
fn parse_times(first: Str, second: Str, breath: BreathSeconds) -> Parsed {
  claim if succeeds and result is :usable(hold) { come_to(first, second, breath, hold) }

  if is_digits(first) or is_digits(second) { fail Problem.mixed }
  least = parse_time(first)
  most = parse_time(second)
  if least == 0 { fail Problem.zero_time }
  if least > most { fail Problem.backward_times }
  from_times(least, most, breath)
}

fn parse_time(time: Str) -> Seconds {
  clock.parse(time) catch e {
    fail if e is :too_large { Problem.too_large } else { Problem.malformed_time }
  }
}

// Whether the limits allow just the counts that last from `least` to `most`, or for a single time,
// just the shortest of those that miss it by least.
spec fn are_counts_for(least: Int, most: Int, breath: Int, limits: Limits) -> Bool {
  if least < most {
    return every count: Breaths {
      (limits.shortest <= count <= limits.longest) == (least <= count * breath <= most)
    }
  }

  own_miss = miss(limits.shortest * breath, least)
  limits.shortest == limits.longest and every count: Breaths {
    other_miss = miss(count * breath, least)
    own_miss < other_miss or (own_miss == other_miss and limits.shortest <= count)
  }
}

spec fn miss(lasts: Int, time: Int) -> Int { max(time - lasts, lasts - time) }

// Returns the counts that last from `least` to `most`. A single time gets the one count that comes
// nearest, or the shorter of two that are equally near.
pub fn from_times(least: Seconds, most: Seconds, breath: BreathSeconds) -> Parsed {
  require 1 <= least <= most
  claim if succeeds and result is :usable(hold) { are_counts_for(least, most, breath, hold.limits) }

  // The harm that must never happen: a hold lasts outside a range that I wrote.
  claim if succeeds and result is :usable(hold) and least < most {
    least <= hold.limits.shortest * breath and hold.limits.longest * breath <= most
  }

  // Nor do I ever get a whole breath less or more than I asked for.
  claim if succeeds and result is :usable(hold) {
    least - breath < hold.limits.shortest * breath and hold.limits.longest * breath < most + breath
  }

  // Times that are whole breaths become just those breaths.
  claim every limits: Limits {
    if least == limits.shortest * breath and most == limits.longest * breath {
      succeeds and result is :usable(hold) and hold.limits == limits
    }
  }

  // Only a time that's too long to count is refused, and only a range that's between two counts has
  // none.
  claim if fails { most > Int.max_value() * breath }
  claim if succeeds and result is :no_count(gap) {
    gap.breath == breath and gap.fewer * breath < least < most < (gap.fewer + 1) * breath
  }

  single_time: Seconds? = if least == most { least } else { none }
  rounded_up = (least - 1) / breath + 1
  rounded_down = most / breath
  if rounded_up <= rounded_down {
    limits = Limits { shortest: as_breaths(rounded_up), longest: as_breaths(rounded_down) }
    return :usable(Written { limits, single_time })
  }

  if least < most {
    return :no_count(NoCount { fewer: Int.of(rounded_down) else fail Problem.too_large, breath })
  }

  too_short_by = least % breath
  is_shorter_best = rounded_down >= 1 and too_short_by <= breath - too_short_by
  nearest = as_breaths(if is_shorter_best { rounded_down } else { rounded_up })
  :usable(Written { limits: Limits { shortest: nearest, longest: nearest }, single_time })
}

fn as_breaths(count: i128) -> Breaths {
  require count >= 1

  Breaths.of(count) else fail Problem.too_large
}
