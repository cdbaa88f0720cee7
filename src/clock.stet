// A time as the teacher writes it, in a heading or a hold: minutes, a colon and seconds.

pub type Seconds = i128 where it >= 0
pub type Problem = malformed | too_large

// Reads a time such as "5:00" or "075:30".
pub fn parse(time: Str) -> Seconds {
  (minute_digits, some(second_digits)) = time.cut(':') else fail Problem.malformed
  if not is_digits(minute_digits) or not is_digits(second_digits) { fail Problem.malformed }
  seconds = second_digits.to_int() else fail Problem.malformed
  if second_digits.size != 2 or seconds > 59 { fail Problem.malformed }
  minutes = i128.parse(minute_digits) catch _ { fail Problem.too_large }
  minutes.checked_mul(60)?.checked_add(seconds) else fail Problem.too_large
}

pub fn is_digits(text: Str) -> Bool {
  not text.is_empty() and text.bytes.all(byte => byte.is_digit())
}
