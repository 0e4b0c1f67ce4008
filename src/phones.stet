// Kenyan mobile numbers. Each has one spelling here, so that a notice about 0712345678 can't miss a
// call from +254712345678.
import error

// The nine digits that follow the country code.
pub type Number = Int where 100_000_000 <= it <= 199_999_999 or 700_000_000 <= it <= 799_999_999

pub fn international(number: Number) -> Text { "+254{number}" }

pub fn parse(text: Str) -> Number? {
  digits = try (text.strip_prefix("+254") else text.strip_prefix("254") else text.strip_prefix("0"))
  if digits.size != 9 { return none }
  Number.of(try digits.to_int())
}

// Reads a request's number, or fails with 400.
pub fn from_request(text: Str) -> Number {
  error.check_field("number", parse(text), "must be a Kenyan mobile number, such as +254712345678")
}

test "every spelling of a number is the same number" (number: Number) {
  expect parse(international(number)) == number
  expect parse("254{number}") == number
  expect parse("0{number}") == number
}

test "anything else is refused" {
  text = each("", "071234567", "07123456789", "+255712345678", "0212345678", "0+71234567")
  expect parse(text) is none
}
