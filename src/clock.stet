// A time as the teacher writes it, in a heading or a hold: minutes, a colon and seconds.
import ./source { is_digits }

pub type Seconds = i128 where it >= 0
pub type Problem = malformed | too_large

// The seconds in a word that ends with a colon and two digits, 00 to 59.
pub spec fn seconds_in(time: [u8]) -> Int? {
  colon = time.size - 3
  if colon < 0 or time[colon] != ':' { return none }
  minutes = try parsed_int(time[..colon])
  seconds = try parsed_int(time[colon + 1..])
  if 0 <= seconds <= 59 { minutes * 60 + seconds } else { none }
}

// Reads a time such as "5:00" or "075:30".
pub fn parse(time: Str) -> Seconds {
  claim if succeeds { seconds_in(time) is some(written) and result == written }

  (minute_digits, some(second_digits)) = time.cut(':') else fail Problem.malformed
  if not is_digits(minute_digits) or not is_digits(second_digits) { fail Problem.malformed }
  seconds = second_digits.to_int() else fail Problem.malformed
  if second_digits.size != 2 or seconds > 59 { fail Problem.malformed }

  var minutes: i128 = 0
  for at, digit in minute_digits.bytes {
    invariant minutes == value_of_digits(minute_digits.bytes[..at], 10)

    minutes = minutes.checked_mul(10)?.checked_add(digit - '0') else fail Problem.too_large
  }

  minutes.checked_mul(60)?.checked_add(seconds) else fail Problem.too_large
}

// Minutes go on past 59, as they do when people speak of a 75-minute class.
pub fn text(seconds: i128) -> Text { "{seconds / 60}:{Int(seconds % 60).zero_pad(2)}" }
