import /tests/helpers { described, weighed_rows }

test "an empty cell or NA is missing, and 0 isn't" {
  expect described("pit,top,bottom,a,b,c,d\np,0,5,,NA, ,0\n", "p") == ["line 2 (0-5) d=0"]
}

test "a row with no bottom overlaps just what reaches below its top, even at the deepest depth" {
  start = "pit,top,bottom,clay\np,1e12,,\n"
  expect described("{start}p,0,1e12,4\n", "p") == ["line 3 (0-1000000000000) clay=4"]
  expect described("{start}p,1e12,NA,\n", "p")
    == ["line 3 (1000000000000 and below) overlaps line 2 (1000000000000 and below)"]
}

test "rock may have no bottom or no thickness, whatever its other cells say" {
  expect weighed_rows("p,10,NA,granite,0,100\np,0,10,2,1,0\np,5,5,9,2650,100.0\n")
    == ["line 3 (0-10) soc=2 bd=1 stones=0", "line 2 (10-1000000000000) bd=0 stones=100"]

  expect weighed_rows("p,1e12,,,,100\n").is_empty()
}

test "rock overlaps as any row with its depths would, and each overlap is given once" {
  expect weighed_rows("p,0,10,2,1,0\np,5,,,,100\n")
    == ["line 2 (0-10) overlaps line 3 (5 and below)"]
  expect weighed_rows("p,0,10,2,1,0\np,5,20,,,100\n") == ["line 2 (0-10) overlaps line 3 (5-20)"]
  expect weighed_rows("p,0,,,,100\np,5,,,,{each("", "100")}\n")
    == ["line 3 (5 and below) overlaps line 2 (0 and below)"]
}

test "rock needs good depths, and nothing less than 100 is rock" {
  expect weighed_rows("p,10,5,,,100\n") == ["line 2: the top isn't above the bottom"]
  expect weighed_rows("p,10,,,,99.99\n") == ["line 2: it has a measurement, but no bottom"]
  expect weighed_rows("p,10,10,,,100.01\n") == ["line 2: the top isn't above the bottom"]
}

test "stones of 100 aren't rock if that's a code, or if they aren't named as the stones" {
  text = "pit,top,bottom,bd,stones\np,0,10,2650,100\n"
  coded = Settings { weighing: Weighing("bd", "stones"), codes: [Code("100")] }
  expect PitFile.read(text, coded).pit("p") fails BadPit { .. }
  expect PitFile.read(text, Settings { weighing: Weighing("bd") }).pit("p") fails BadPit { .. }
}

fn coded_rows(rows: Str) -> List<Text> {
  settings = Settings { weighing: Weighing("bd", "stones"), codes: [Code("999")] }
  described("pit,top,bottom,bd,stones\n{rows}", "p", settings)
}

test "a depth is matched with the codes before it's rounded" {
  expect coded_rows("p,0,{each("999.0000001", "998.9999999")},1,\n") == ["line 2 (0-999) bd=1"]
}

test "a row with a coded bottom goes down without end" {
  expect coded_rows("p,10,999,,100\n") == ["line 2 (10-1000000000000) stones=100"]
  expect coded_rows("p,10,999,,\np,1000,1010,1,\n")
    == ["line 3 (1000-1010) overlaps line 2 (10 and below)"]
}

test "a horizon may reach past a code, but can't be split at it" {
  expect coded_rows("p,0,1000,1,\n") == ["line 2 (0-1000) bd=1"]
  expect coded_rows("p,0,999,1,\np,999,1000,1,\n") == [
    "line 2: it has a measurement, but no bottom",
    `line 3: top "999" is a code for a missing value`,
  ]
}

test "a code under top doesn't hide a second row of headings" {
  text = "pit,top,bottom,999\npit,999,top,bottom\n"
  expect PitFile.read(text, Settings { codes: [Code("999")] }) fails BadRow.other_headings(2)
}
