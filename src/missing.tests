fn is_missing_with(code: Str, cell: Str) -> Bool { is_unmeasured(cell, [Code(code)]) }

test "a code in words matches just its own text" {
  expect is_missing_with(each("n.d.", " n.d. "), each("n.d.", "", "NA"))
  expect not is_missing_with("n.d.", each("N.D.", "n.d", "n.d..", "0"))
}

test "a code that's a number matches any spelling of it" {
  expect is_missing_with(each("-9999", "-9999.00"), each("-9999", "-9999.0", "-9.999E3", "-09999"))
  expect not is_missing_with("-9999", each("9999", "-999.9", "-99990", "-9999.0000000001"))
  expect is_missing_with("0", each("-0", "0.0", "0e9"))
}

test "a code may have more decimal places than a measurement" {
  expect is_missing_with("1.17549435e-38", "1.175494350E-38")
  expect not is_missing_with("1.17549435e-38", each("1.17549436e-38", "0"))
}
