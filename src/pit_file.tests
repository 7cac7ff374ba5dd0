import /tests/helpers { described, weighed_rows }

test "an empty cell or NA is missing, and 0 isn't" {
  expect described("pit,top,bottom,a,b,c,d\np,0,5,,NA, ,0\n", "p") == ["line 2 (0-5) d=0"]
}

fn coded_rows(rows: Str) -> List<Text> {
  settings = Settings { weighing: Weighing("bd", "stones"), codes: [Code("999")] }
  described("pit,top,bottom,bd,stones\n{rows}", "p", settings)
}

test "a depth is matched with the codes before it's rounded" {
  expect coded_rows("p,0,{each("999.0000001", "998.9999999")},1,\n") == ["line 2 (0-999) bd=1"]
}

test "a row with a coded bottom goes down without end" {
  expect coded_rows("p,10,999,,100\n") == ["line 2 (10-1000000000000) stones=100"]
  expect coded_rows("p,10,999,,\np,1000,1010,1,\n")
    == ["line 3 (1000-1010) overlaps line 2 (10 and below)"]
}

test "a horizon may reach past a code, but can't be split at it" {
  expect coded_rows("p,0,1000,1,\n") == ["line 2 (0-1000) bd=1"]
  expect coded_rows("p,0,999,1,\np,999,1000,1,\n") == [
    "line 2: it has a measurement, but no bottom",
    `line 3: top "999" is a code for a missing value`,
  ]
}

test "a code under top doesn't hide a second row of headings" {
  text = "pit,top,bottom,999\npit,999,top,bottom\n"
  expect PitFile.read(text, Settings { codes: [Code("999")] }) fails BadRow.other_headings(2)
}
