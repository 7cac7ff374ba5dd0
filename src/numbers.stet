// Exact decimal numbers, for measurements and their averages. With floats, a sum's rounding would
// depend on where the horizons were split.
part proofs/digits

import big

// A soil property can be as small as 1e-14 (a conductivity) or as large as 1e12 (cells per gram),
// and other programs write it with up to 17 digits. That's too wide a range for a Decimal.
pub const places = 40

// A number of any size, counted in units of its last decimal place.
pub data Number { units: big.Integer }

const one = Number { units: power_of_ten(places) }

pub fn power_of_ten(exponent: Size) -> big.Integer {
  claim result.value() == pow10(exponent)

  proof powers_agree(exponent)
  big.Integer.from_int(10).pow(exponent)
}

// For claims, which count in units of the last place.
pub spec fn Number.exact(self) -> Int { @units.value() }

pub fn Number.whole(n: Int) -> Number {
  claim result.exact() == n * pow10(places)

  Number { units: one.units.mul_int(n) }
}

pub fn Number.compare(self, other: Number) -> Int { @units.compare(other.units) }
pub fn Number.plus(self, other: Number) -> Number { Number { units: @units.add(other.units) } }
pub fn Number.times(self, factor: Int) -> Number { Number { units: @units.mul_int(factor) } }

internal fn Number.times_big(self, factor: big.Integer) -> Number {
  Number { units: @units.mul(factor) }
}

// Cuts the quotient off after the last place. Unlike rounding to the nearest, that can't tip a
// later rounding to fewer places over a half.
pub fn Number.divided_by(self, divisor: Int) -> Number {
  require divisor > 0
  claim big.is_rounded_quotient(result.exact(), @exact(), divisor, :down)

  @divided_by_big(big.Integer.from_int(divisor))
}

internal fn Number.divided_by_big(self, divisor: big.Integer) -> Number {
  require divisor.sign() > 0
  claim big.is_rounded_quotient(result.exact(), @exact(), divisor.value(), :down)

  Number { units: @units.div_rounded(divisor, :down) else panic("the divisor is positive") }
}

// Returns none for text that isn't a Numeral, and for a number that would have to be rounded.
pub fn Number.read(text: Str) -> Number? {
  Numeral { digits, exponent } = try Numeral.read(text)
  shift = places + exponent
  if shift >= 0 { return Number { units: digits.mul(power_of_ten(shift)) } }

  division = digits.div_rem_truncated(power_of_ten(-shift)) else panic("a power of ten isn't 0")
  if division.remainder.is_zero() { Number { units: division.quotient } } else { none }
}

// A number as it's written, with any count of decimal places: `digits` times ten to the `exponent`.
pub type Numeral { digits: big.Integer, exponent: Int }

// Reads a number such as 12, -.5 or 1.2e-9, and returns none for any other text.
pub fn Numeral.read(text: Str) -> Numeral? {
  (mantissa, exponent) = try split_exponent(text)
  (whole, after_point) = mantissa.cut('.')
  fraction = after_point else ""
  if not fraction.bytes.all(byte => byte.is_digit()) { return none }

  digits = try big.Integer.parse_decimal("{whole}{fraction}")
  Numeral { digits, exponent: exponent - fraction.size }
}

// Unlike `==`, this is true of 1.5 and 1.50.
pub fn Numeral.has_value_of(self, other: Numeral) -> Bool {
  if @exponent >= other.exponent {
    @digits.mul(power_of_ten(@exponent - other.exponent)) == other.digits
  } else {
    other.digits.mul(power_of_ten(other.exponent - @exponent)) == @digits
  }
}

// Whether it's above minus the limit and below the limit.
pub fn Numeral.is_nearer_zero_than(self, limit: Size) -> Bool {
  magnitude = @digits.abs().mul(power_of_ten(max(@exponent, 0)))
  magnitude.compare(power_of_ten(max(-@exponent, 0)).mul_int(limit)) < 0
}

// As in a Decimal, so that a few bytes of input can't ask for a number that fills the memory.
type Exponent = Int where -999 <= it <= 999

fn split_exponent(text: Str) -> (Str, Exponent)? {
  at = text.bytes.find_where(byte => byte is 'e' | 'E') else return (text, 0)
  (text[..at], try Exponent.of(try text[at + 1..].to_int()))
}

// The text has no exponent, and no zeros at the end of its fraction.
Number is Shown {
  fn text(self) -> Text {
    claim spells(result, @exact())
    claim (result == "0") == (@exact() == 0)
    claim (result == "1") == (@exact() == pow10(places))

    sign = if @units.negative { "-" } else { "" }
    digits = @units.magnitude.decimal().pad_start(places + 1, '0')
    point = digits.size - places
    whole = digits[..point]
    fraction = digits[point..].trim_end_chars("0")
    proof padded_digits(@units.magnitude.value())
    prove digits == padded(@units.magnitude.value())
    proof digits_of_one()
    proof split_at_point(digits, point, fraction)
    proof parts_spell(sign, whole, fraction, @exact())
    if fraction.is_empty() { "{sign}{whole}" } else { "{sign}{whole}.{fraction}" }
  }
}

// Whether the text is an optional minus sign, some digits and an optional fraction, whose value is
// this many units of the last place.
pub spec fn spells(text: [u8], units: Int) -> Bool {
  is_negative = text.size > 0 and text[0] == '-'
  (whole, after_point) = (if is_negative { text[1..] } else { text }).cut('.')
  fraction = after_point else []
  magnitude = value_of_digits(whole, 10) * pow10(places)
    + value_of_digits(fraction, 10) * pow10(places - fraction.size)

  whole.size > 0
    and fraction.size <= places
    and are_digits(whole)
    and are_digits(fraction)
    and units == if is_negative { -magnitude } else { magnitude }
}

pub spec fn are_digits(text: [u8]) -> Bool {
  every byte in text { '0' <= byte <= '9' }
}

pub type SignificantDigits = Int where it >= 1

// It keeps significant digits and not decimal places, so a small number never rounds to zero.
pub fn Number.rounded(self, digits: SignificantDigits, rounding: Round) -> Number {
  claim is_rounded(result.exact(), @exact(), digits, rounding)
  claim (result.exact() < 0) == (@exact() < 0) and (result.exact() == 0) == (@exact() == 0)

  proof rounding_keeps_first_digit(@units.magnitude.value(), digits)
  extra_digits = @units.magnitude.decimal().size - digits
  if extra_digits <= 0 { return self }

  step = power_of_ten(extra_digits)
  steps = @units.div_rounded(step, rounding) else panic("a power of ten isn't 0")
  Number { units: steps.mul(step) }
}

// Whether `rounded` is `exact` to that many significant digits, both in units of the last place.
pub spec fn is_rounded(rounded: Int, exact: Int, digits: Int, rounding: Round) -> Bool {
  step = pow10(decimal(max(exact, -exact)).size - digits)
  rounded % step == 0 and big.is_rounded_quotient(rounded / step, exact, step, rounding)
}

pub proof fn only_one_rounds_down_to_one(share: Number, digits: SignificantDigits) {
  require 0 <= share.exact() <= pow10(places)
  claim 0 <= share.rounded(digits, :down).exact() <= share.exact()
  claim (share.rounded(digits, :down).exact() == pow10(places)) == (share.exact() == pow10(places))

  if share.exact() == pow10(places) and digits <= places {
    power_is_one_and_zeros(places)
    pow10_of_sum(places + 1 - digits, digits - 1)
  }
}
