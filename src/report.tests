import ./averages { Average }
import ./depths { Interval }
import ./samples { number }

fn row(property: Str, mean: Number?, coverage: Str) -> Row {
  average = Average { mean, coverage: number(coverage) }
  Row { interval: Interval { top: -2.5, bottom: 10 }, property, average }
}

test "no data prints no mean, and a measured zero prints 0" {
  expect rows_text("p", [row("clay", none, "0"), row("sand", number("0"), "1")], Layout {
    digits: 6,
  }) == "p,-2.5,10,clay,,0\np,-2.5,10,sand,0,1\n"
}

test "the thinnest gap and the thinnest horizon show in one digit" {
  rows = [row("a", number("0.95"), "0.9999999999999999995"), row("b", number("-0.95"), "5e-19")]
  expect rows_text("p", rows, Layout { digits: 1 })
    == "p,-2.5,10,a,1,0.9\np,-2.5,10,b,-1,0.0000000000000000005\n"
}

test "a name is written unchanged, in quotes if it needs them" {
  expect rows_text("=A1", [row("clay, \"%\"\n", none, "0")], Layout { digits: 6 })
    == "=A1,-2.5,10,\"clay, \"\"%\"\"\n\",,0\n"
}

test "a stock is the last cell, and is rounded as a mean is" {
  rows = [Row { ..row("soc", number("2.5"), "1"), stock: number("-2.5") }, row("pH", none, "0")]
  expect rows_text("p", rows, Layout { digits: 1, has_stock: true })
    == "p,-2.5,10,soc,3,1,-3\np,-2.5,10,pH,,0,\n"
}
