import ./samples { number }

test "a number is read in any of its usual spellings" {
  expect number(each("12.5", "+12.50", "012.5", "1.25e1", "125E-1", ".125e+2")).text() == "12.5"
  expect number(each("0", "-0", "0.", ".0", "0e-999")) == Number.whole(0)
  expect number(each("-100", "-1e2", "-100.")).text() == "-100"
  expect number("-.5").text() == "-0.5"
}

test "very small and very large numbers keep every digit" {
  expect number("1.2345678901234567e-14").text() == "0.000000000000012345678901234567"
  expect number("1e-40").units == big.Integer.from_int(1)
  expect number("1.000e-40") == number("1e-40")
  expect number("9e30").text() == "9000000000000000000000000000000"
}

test "text that isn't a number is refused" {
  expect Number.read(each("", ".", "-", "-.", "e5", "1e", "1e1.5", "1e2e3", "1.2.3", ".-5")) is none
  expect Number.read(each(" 1", "1 ", "1,5", "<0.1", "12%", "NaN", "inf", "0x10", "１")) is none
}

test "a number is refused rather than rounded" {
  expect Number.read(each("1e-41", "1.5e-40", "1e1000", "1e-9223372036854775808")) is none
}

type Shift = Int where -60 <= it <= 60
type Point = Int where 0 <= it <= 12

// The model moves the point one place at a time, and gives up if that would drop a digit.
test "any spelling is read exactly, or else refused" (n: i32, point: Point, exponent: Shift) {
  digits = Int(n).abs().zero_pad(12)
  text = "{if n < 0 { "-" } else { "" }}{digits[..point]}.{digits[point..]}e{exponent}"

  var kept = Int(n), zeros = 40 + exponent - (12 - point)
  while zeros < 0 and kept % 10 == 0 {
    kept /= 10
    zeros += 1
  }

  expect Number.read(text)?.units
    == if zeros < 0 { none } else { big.Integer.parse_decimal("{kept}{"0".repeat(zeros)}") }
}

test "a number may have 5,000 digits, and an exponent up to 999" {
  expect number("9".repeat(5000)).text() == "9".repeat(5000)
  expect number("1e999").text() == "1{"0".repeat(999)}"
  expect number("1{"0".repeat(999)}e-999") == Number.whole(1)
  expect Number.read(each("9".repeat(5001), "0e1000", "0e-1000")) is none
}

test "a number reads back from its text" (units: Int, shift: u8) {
  original = Number { units: big.Integer.from_int(units).mul(power_of_ten(shift)) }
  expect Number.read(original.text()) == original
  expect original.text() == original.text().without_trailing_zeros()
}

test "rounding keeps significant digits" {
  expect number("23.456").rounded(3, :half_up) == number("23.5")
  expect number("23.456").rounded(3, :down) == number("23.4")
  expect number("-0.125").rounded(2, :half_up) == number("-0.13")
  expect number("999.5").rounded(3, :half_up) == number("1000")
  expect number("1.26e-20").rounded(2, :half_up) == number("1.3e-20")
  expect number("23.456").rounded(each(5, 42, 1000), :half_up) == number("23.456")
}

test "rounding never changes a sign, or makes a zero" (units: Int, digits: SignificantDigits) {
  original = Number { units: big.Integer.from_int(units) }
  expect original.rounded(digits, each(:half_up, :down)).units.sign() == units.sign()
}

test "sums are exact, and a quotient is cut off toward zero" {
  expect number("0.1").plus(number("0.2")).times(-10) == Number.whole(-3)
  expect Number.whole(-2).divided_by(3).text() == "-0.{"6".repeat(places)}"
}
