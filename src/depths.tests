import ./samples { interval }

test "a depth is read exactly, or not at all" {
  expect read_depth("15.24") == 15.24
  expect read_depth("-3") == -3
  expect read_depth("1e12") == 1_000_000_000_000
  expect read_depth(each("", "deep", "150+", "0.0000001", "1000000000000.000001")) is none
}

test "a depth reads back from its text" (depth: Depth) {
  expect read_depth(depth_text(depth)) == depth
}

fn rounded(text: Str) -> Depth? { WrittenDepth.read(text)?.rounded }

test "a written depth is rounded to the nearest, with a tie going away from zero" {
  expect rounded(each("83.82", "83.82000000000001", "83.8199995", "8.38200004e1")) == 83.82
  expect rounded("0.0000025") == 0.000003 and rounded("-0.0000025") == -0.000003
  expect rounded("{each("", "-")}0.0000004{"9".repeat(33)}") == 0
  expect rounded("1000000000000.0000004") == 1_000_000_000_000
}

test "a written depth has up to 40 places, and rounds to within the range" {
  expect rounded(each("", "NA", "60+", "1e-41", "1000000000000.0000005", "-1e999")) is none
  expect rounded(each("9223372036854.7758071", "-9223372036854.7758081")) is none
}

test "a depth that needs no rounding is the number that its text spells" (depth: Depth) {
  text = depth_text(depth)
  expect rounded(text) == depth
  expect WrittenDepth.read(text)?.number == Number.read(text)
}

test "an interval needs its top above its bottom" {
  expect Interval.between(0, 5) == interval(0, 5)
  expect Interval.between(5, 5) is none
  expect Interval.between(5, 0) is none
}

test "intervals share only the thickness that's inside both" {
  expect interval(0, 10).shared_thickness(interval(7.5, 30)) == 2.5
  expect interval(0, 10).shared_thickness(interval(2, 3)) == 1
  expect interval(0, 10).shared_thickness(interval(10, 30)) == 0
  expect interval(0, 10).shared_thickness(interval(20, 30)) == 0
}

expect "{interval(-2.5, 100)}" == "-2.5-100"

test "an interval reads back from its text" (original: Interval) {
  expect Interval.read("{original}") == original
}

test "a hyphen in an interval may be a minus sign" {
  expect Interval.read("-5--2") == interval(-5, -2)
  expect Interval.read("5e-2-1") == interval(0.05, 1)
  expect Interval.read(each("", "5", "-5", "5-", "5-5", "15-5", "0-5-15", "é-5")) is none
}
