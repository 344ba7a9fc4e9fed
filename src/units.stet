// Money, weight and time, as the spinner writes and reads them. The books count each in whole small
// units, so that amounts can be divided and still add up exactly.

pub type Amount = Int where it >= 0
pub type Cents = Amount
pub type Milligrams = Amount
pub type Seconds = Amount

// A weight that something can be divided by.
pub type Weight = Int where it >= 1

type Hundredths = Decimal(2)
type Thousandths = Decimal(3)

// Decimal.read also takes signs and exponents, which in a notebook could only be slips.
fn is_plain_number(text: Str) -> Bool { text.bytes.all(byte => byte.is_digit() or byte == '.') }

pub fn parse_hundredths(text: Str) -> Amount? {
  if not is_plain_number(text) { return none }
  Amount.of((try Hundredths.read(text)).units)
}

// Reads 6, 6.50 or $6.50.
pub fn parse_money(text: Str) -> Cents? { parse_hundredths(text.trim_prefix("$")) }

// Reads 520g or 12.5g.
pub fn parse_weight(text: Str) -> Weight? {
  number = try text.strip_suffix("g")
  if not is_plain_number(number) { return none }
  Weight.of((try Thousandths.read(number)).units)
}

// Reads 1.5 or 1:30.
pub fn parse_hours(text: Str) -> Seconds? {
  (hours, after_colon) = text.cut(':')
  digits = after_colon else return Seconds.of(i128(try parse_hundredths(hours)) * 36)
  minutes = try digits.parse_digits(10)
  if digits.size != 2 or minutes >= 60 { return none }
  Seconds.of(i128(try hours.parse_digits(10)) * 3600 + i128(minutes) * 60)
}

// Rounds to the nearest whole number, and a half away from zero.
pub fn divide_rounded(dividend: i128, divisor: i128) -> i128 {
  require divisor >= 1

  half = divisor / 2
  if dividend < 0 { (dividend - half) / divisor } else { (dividend + half) / divisor }
}

pub fn whole_grams(weight: Milligrams) -> i128 { divide_rounded(weight, 1000) }

// Takes an i128 because time that's priced at an hourly rate may not fit in Cents.
pub fn money_text(cents: i128) -> Text {
  if cents < 0 { return "-{money_text(-cents)}" }
  "{cents / 100}.{Int(cents % 100).zero_pad(2)}"
}

pub fn weight_text(weight: Milligrams) -> Text {
  "{Thousandths.units(weight).text().without_trailing_zeros()}g"
}

pub fn hours_text(time: Seconds) -> Text { Hundredths.units(Int(divide_rounded(time, 36))).text() }
