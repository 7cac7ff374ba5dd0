// Lemmas about decimal digits. Nothing here is compiled.
part of numbers

proof fn first_digit_is_not_zero(n: Int) {
  require n > 0
  claim pow10(decimal(n).size - 1) <= n
}

proof fn rounding_keeps_first_digit(n: Int, digits: Int) {
  require n >= 0, digits >= 1
  claim if decimal(n).size > digits { pow10(decimal(n).size - digits) <= n }

  if n > 0 {
    first_digit_is_not_zero(n)
    pow10_grows(decimal(n).size - digits, decimal(n).size - 1)
  }
}

proof fn powers_agree(n: Int) { claim big.power(10, n) == pow10(n) }

proof fn digits_in_power(n: Int) {
  require n >= 0
  claim decimal(pow10(n)).size == n + 1
}
