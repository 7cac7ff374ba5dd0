// Lemmas about decimal digits. Nothing here is compiled.
part of numbers

proof fn rounding_keeps_first_digit(n: Int, digits: Int) {
  require n >= 0, digits >= 1
  claim if decimal(n).size > digits { pow10(decimal(n).size - digits) <= n }
}

proof fn powers_agree(n: Int) { claim big.power(10, n) == pow10(n) }

spec fn padded(n: Int) -> [u8] {
  repeated_byte('0', places + 1 - decimal(n).size) + decimal(n)
}

proof fn joined_digits(a: [u8], b: [u8]) {
  claim value_of_digits(a + b, 10)
    == value_of_digits(a, 10) * pow10(b.size) + value_of_digits(b, 10)

  if b.size > 0 { joined_digits(a, b[..b.size - 1]) }
}

proof fn zeros_are_zero(zeros: [u8]) {
  require every byte in zeros { byte == '0' }
  claim value_of_digits(zeros, 10) == 0
}

proof fn padded_digits(n: Int) {
  require n >= 0
  claim value_of_digits(padded(n), 10) == n and are_digits(padded(n))
  claim decimal(n).char_count() == decimal(n).size

  zeros = repeated_byte('0', places + 1 - decimal(n).size)
  zeros_are_zero(zeros)
  joined_digits(zeros, decimal(n))
  decimal_back(n)
}

proof fn split_at_point(digits: [u8], point: Int, fraction: [u8]) {
  require 0 <= point == digits.size - places
  require fraction == digits[point..].trim_end_chars("0")
  claim value_of_digits(digits, 10)
    == value_of_digits(digits[..point], 10) * pow10(places)
      + value_of_digits(fraction, 10) * pow10(places - fraction.size)

  zeros = digits[point + fraction.size..]
  zeros_are_zero(zeros)
  joined_digits(fraction, zeros)
  joined_digits(digits[..point], digits[point..])
}

proof fn parts_spell(sign: [u8], whole: [u8], fraction: [u8], units: Int) {
  require sign == if units < 0 { "-" } else { "" }
  require whole.size > 0, fraction.size <= places, are_digits(whole), are_digits(fraction)
  require max(units, -units)
    == value_of_digits(whole, 10) * pow10(places)
      + value_of_digits(fraction, 10) * pow10(places - fraction.size)
  claim if fraction.size == 0 { spells(sign + whole, units) }
  claim spells(sign + whole + "." + fraction, units)
}

proof fn digits_of_one() {
  claim padded(pow10(places)) == "1" + repeated_byte('0', places)
}

proof fn power_is_one_and_zeros(n: Int) {
  require n >= 0
  claim decimal(pow10(n)) == "1" + repeated_byte('0', n)

  if n > 0 { power_is_one_and_zeros(n - 1) }
}
