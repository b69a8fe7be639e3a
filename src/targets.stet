// A target is a rate that the user wants to reach.
import ./trial { Rate }

// These are in a Rate's units, of a millionth of a job per second.
const lowest = 1_000
const highest = 1_000_000_000_000_000

// `text` is the target as the user typed it.
pub data Target { text: Text, rate: Rate }

// Reads jobs per second, such as "130" or "53.50".
pub fn parse(text: Str) -> Target? {
  (whole, after_point) = text.cut('.')
  decimals = after_point else "0"
  if decimals.size is not 1..=3 { return none }

  millionths = try decimals.pad_end(6, '0').parse_digits(10)
  rate = i128(try whole.parse_digits(10)) * 1_000_000 + millionths
  if lowest <= rate <= highest { Target { text, rate } } else { none }
}
