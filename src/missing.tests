fn is_missing_with(code: Str, cell: Str) -> Bool { is_empty_na_or_code(cell, [Code(code)]) }

test "a code in words matches just its own text" {
  expect is_missing_with(each("n.d.", " n.d. "), each("n.d.", "", "NA"))
  expect not is_missing_with("n.d.", each("N.D.", "n.d", "n.d..", "0"))
}

test "a code that's a number matches any spelling of it" {
  expect is_missing_with(each("-9999", "-9999.00"), each("-9999", "-9999.0", "-9.999E3", "-09999"))
  expect not is_missing_with("-9999", each("9999", "-999.9", "-99990", "-9999.0000000001"))
  expect is_missing_with("0", each("-0", "0.0", "0e9"))
}

test "a code may have more decimal places than a measurement" {
  expect is_missing_with("1.17549435e-38", "1.175494350E-38")
  expect not is_missing_with("1.17549435e-38", each("1.17549436e-38", "0"))
}

test "a code is no depth, unless it's a number above -999 and below 999" {
  far = each("999", "-999", "999.000", "-9.99e2", "1e3", "1e999", "n.d.")
  expect is_depth_code(far, [Code(far)])

  near = each("0", "99", "9.9e2", "-998.9999999", "998.{"9".repeat(50)}", "1e-999")
  expect not is_depth_code(near, [Code(near), Code(far)])
}
