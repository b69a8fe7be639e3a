test "a target is read exactly, and keeps its spelling" {
  (text, rate) = each(
    ("130", 130_000_000),
    ("53.50", 53_500_000),
    ("0.001", 1_000),
    ("0.1", 100_000),
    ("1.05", 1_050_000),
    ("000000000000000000000000007.0", 7_000_000),
    ("999999999.999", 999_999_999_999_000),
    ("1000000000", 1_000_000_000_000_000),
    ("1000000000.000", 1_000_000_000_000_000),
  )
  expect parse(text) == Target { text, rate }
}

test "a target outside 0.001 to 1000000000 is refused" {
  expect parse(each("0", "0.000", "1000000000.001", "1000000001")) is none
  expect parse(each("9223372036854775807", "99999999999999999999")) is none
}

test "a target that isn't plain digits is refused" {
  expect parse(each("", "30%", "1e3", "+5", "-5", " 5", "5 ", "1,000", "1_000", "inf", "５"))
    is none
}

test "a point needs a digit before it and one to three after it" {
  expect parse(each(".", ".5", "5.", "1.2345", "1.0000", "1.2.3", "1..2", "1.+5", "1.é")) is none
}

type Thousandths = Int where 1 <= it <= 1_000_000_000_000

test "every rate in the range can be asked for" (thousandths: Thousandths) {
  text = "{thousandths / 1000}.{(thousandths % 1000).zero_pad(3)}"
  expect parse(each(text, text.without_trailing_zeros()))?.rate == i128(thousandths) * 1000
}
