import random
import /tests/helpers { described, just_clay, weighed_rows }

test "a pit's rows needn't be together, and columns may be in any order" {
  text = "clay,bottom,top,pit\n20,10,0,west\n5,8,0,east\n35,30,10,west\n"
  expect PitFile.read(text).pit_names() == ["west", "east"]
  expect described(text, "west") == ["line 2 (0-10) clay=20", "line 4 (10-30) clay=35"]
}

test "an empty cell or NA is missing, and 0 isn't" {
  expect described("pit,top,bottom,a,b,c,d\np,0,5,,NA, ,0\n", "p") == ["line 2 (0-5) d=0"]
}

test "a spreadsheet's export is read" {
  text = "\u{feff}Pit, Horizon ,TOP,Bottom,pH,\r\n,,,,,\r\n\"hill, top\u{a0}\",Ap, 0 ,5,6.5,\r\n"
  expect PitFile.read(text).properties() == ["pH"]
  expect described(text, "hill, top") == ["Ap on line 3 (0-5) pH=6.5"]
}

test "an empty row is ignored, wherever it is and however many cells it has" {
  empty = each("", "  ", "\t\u{a0}", ",,", ",,,", " , ,,,,", `""`)
  header = "pit,top,bottom,clay"
  expect described("{header}\na,0,10,4\n{empty}\n", "a") == ["line 2 (0-10) clay=4"]
  expect described("{header}\na,0,10,4\n{empty}", "a") == ["line 2 (0-10) clay=4"]
  expect described("{header}\n{empty}\na,0,10,4\n", "a") == ["line 3 (0-10) clay=4"]
  expect described("{empty}\n{header}\na,0,10,4\n", "a") == ["line 3 (0-10) clay=4"]
  expect PitFile.read("{empty}\n") fails BadHeadings.missing_column("pit")
}

test "a row that isn't empty needs a cell for each heading" {
  row = each("a", " ,,4", "a,0,10", "a,0,10,4,", ",,,,4")
  expect PitFile.read("pit,top,bottom,clay\n,,\n{row}\n") fails csv.ParseError {
    line: 3,
    kind: :wrong_cell_count,
  }
}

test "a heading can't be repeated, unless it's empty" {
  expect PitFile.read(
    ",\npit,top,bottom,clay,{each("clay", " clay ", "PIT")}\n"
  ) fails csv.ParseError { line: 2, kind: :duplicate_column }
  expect PitFile.read("pit,top,bottom,clay,, ,Clay\n").properties() == ["clay", "Clay"]
}

test "a refusal gives each bad row and each overlap" {
  text = """
    pit,horizon,top,bottom,clay
    p,A,0,12,<1
    p,Bt,10,30,35
    p,,30,30,35
    p,R,30,60+,
    q,A,0,10,1
    """

  expect described(text, "p") == [
    `A on line 2: clay "<1" isn't NA or a number of up to 40 decimal places`,
    "line 4: the top isn't above the bottom",
    `R on line 5: bottom "60+" isn't a number of up to 40 decimal places, within 1,000,000,000,000 of 0`,
    "A on line 2 (0-12) overlaps Bt on line 3 (10-30)",
  ]

  expect described(text, "q") == ["A on line 6 (0-10) clay=1"]
}

test "one bad cell is enough to refuse a pit" {
  row = each("p,5,9,n/a", "p,9,5,1", "p,NA,9,1", "p,5,9.{"0".repeat(40)}1,1")
  expect PitFile.read("pit,top,bottom,clay\np,0,5,1\n{row}\n").pit("p") fails BadPit { .. }
}

test "a mistake that belongs to no pit refuses the file" {
  expect PitFile.read("") fails BadHeadings.missing_column("pit")
  expect PitFile.read("pit,top,clay\n") fails BadHeadings.missing_column("bottom")
  expect PitFile.read("pit,horizon,top,bottom\n") fails BadHeadings.no_properties
  expect PitFile.read("pit,top,bottom,clay\np,0,5,1\n,5,9,1\n") fails BadRow.unnamed_pit(3)
  expect PitFile.read("pit,top,bottom,clay\np,0,5\n") fails csv.ParseError { line: 2, .. }
  expect PitFile.read("pit,top,Top,bottom,clay\n") fails csv.ParseError { line: 1, .. }
}

// A file of one pit, with its columns in the order given.
fn survey(name: Str, headings: [Text]) -> Text {
  cells = Map<Text, Text>.of_pairs([
    ("Pit", name),
    ("top", "0"),
    ("BOTTOM", "30"),
    ("clay", "10"),
    ("sand", "80"),
    ("silt", "5"),
  ])

  "{headings.join(",")}\n{headings.map(heading => cells[heading]).join(",")}\n"
}

test "joined files are read just if their headings are the same" (seed: u64) {
  var rng = random.new(seed)
  var first: List<Text> = ["Pit", "top", "BOTTOM", "clay", "sand"]
  rng.shuffle(edit first)
  var second = copy first
  second.swap(rng.below(5), rng.below(5))
  if each(false, true) {
    second = second.map(heading => heading.replace("sand", "silt"))
  }

  text = "{survey("a", first)}{each("", "\u{feff}", "\u{feff} ")}{survey("b", second)}"
  if first == second {
    expect described(text, "b") == described("\n\n{survey("b", second)}", "b")
  } else {
    expect PitFile.read(text) fails BadRow(_)
  }
}

test "a horizon isn't taken for headings because of its words" {
  text = "pit,horizon,top,bottom,clay,slope\npit,top,0,5,1,bottom\ntop,bottom,?,5,1,\n"
  file = PitFile.read(text.replace(",0,", each(",0,", ",0.00000001,")), just_clay())
  expect file.pit("pit").horizons.size == 1
  expect file.pit("top") fails BadPit { .. }
}

test "a name is missing just if it's empty or NA" {
  start = "pit,top,bottom,clay\np,0,5,1\n"
  blank = each("", "NA", " NA ", `"NA"`)
  expect PitFile.read("{start}{blank},5,9,1\n") fails BadRow.unnamed_pit(3)

  name = each("na", "Na", "NA1", "N A", "-9999")
  expect PitFile.read("{start}{name},5,9,1\n").pit_names() == ["p", name]
}

test "a cell with no heading refuses the file just if it's a number past the first column" {
  number = each("5", " -0.5 ", `"5"`, "0", "1e-50")
  is_number = each(true, false)
  column = each(0..=5)
  var headings: List<Text> = ["pit", "top", "bottom", "clay", "sand"]
  var cells: List<Text> = ["p", "0", "5", "1", "2"]
  headings.insert(column, " ")
  cells.insert(column, if is_number { number } else { each("", "NA", "wet", "5 cm") })

  text = "{headings.join(",")}\n{cells.join(",")}\n"
  if is_number and column > 0 {
    expect PitFile.read(text) fails BadRow(_)
    expect PitFile.read(text, just_clay()) fails BadRow(_)
  } else {
    expect described(text, "p") == ["line 2 (0-5) clay=1 sand=2"]
  }
}

test "a row with no bottom overlaps just what reaches below its top, even at the deepest depth" {
  start = "pit,top,bottom,clay\np,1e12,,\n"
  expect described("{start}p,0,1e12,4\n", "p") == ["line 3 (0-1000000000000) clay=4"]
  expect described("{start}p,1e12,NA,\n", "p")
    == ["line 3 (1000000000000 and below) overlaps line 2 (1000000000000 and below)"]
}

test "a row that rounds to no thickness counts for nothing, if its top is above its bottom" {
  start = "pit,top,bottom,clay\np,0,10,4\n"
  clay = each("", "99", "<1")
  expect described("{start}p,5,5.0000004,{clay}\n", "p") == ["line 2 (0-10) clay=4"]
  expect described("{start}p,5.0000004,5,{clay}\n", "p")
    == ["line 3: the top isn't above the bottom"]
}

test "a row with no bottom starts at its rounded top" {
  start = "pit,top,bottom,clay\np,0,10,4\n"
  expect described("{start}p,9.9999995,,\n", "p") == ["line 2 (0-10) clay=4"]
  expect described("{start}p,9.9999994,,\n", "p")
    == ["line 2 (0-10) overlaps line 3 (9.999999 and below)"]
}

test "rock may have no bottom or no thickness, whatever its other cells say" {
  expect weighed_rows("p,10,NA,granite,0,100\np,0,10,2,1,0\np,5,5,9,2650,100.0\n")
    == ["line 3 (0-10) soc=2 bd=1 stones=0", "line 2 (10-1000000000000) bd=0 stones=100"]

  expect weighed_rows("p,1e12,,,,100\n").is_empty()
}

test "rock overlaps as any row with its depths would, and each overlap is given once" {
  expect weighed_rows("p,0,10,2,1,0\np,5,,,,100\n")
    == ["line 2 (0-10) overlaps line 3 (5 and below)"]
  expect weighed_rows("p,0,10,2,1,0\np,5,20,,,100\n") == ["line 2 (0-10) overlaps line 3 (5-20)"]
  expect weighed_rows("p,0,,,,100\np,5,,,,{each("", "100")}\n")
    == ["line 3 (5 and below) overlaps line 2 (0 and below)"]
}

test "rock needs good depths, and nothing less than 100 is rock" {
  expect weighed_rows("p,10,5,,,100\n") == ["line 2: the top isn't above the bottom"]
  expect weighed_rows("p,10,,,,99.99\n") == ["line 2: it has a measurement, but no bottom"]
  expect weighed_rows("p,10,10,,,100.01\n") == ["line 2: the top isn't above the bottom"]
}

test "stones of 100 aren't rock if that's a code, or if they aren't named as the stones" {
  text = "pit,top,bottom,bd,stones\np,0,10,2650,100\n"
  coded = Settings { weighing: Weighing("bd", "stones"), codes: [Code("100")] }
  expect PitFile.read(text, coded).pit("p") fails BadPit { .. }
  expect PitFile.read(text, Settings { weighing: Weighing("bd") }).pit("p") fails BadPit { .. }
}

test "a row that rounds to no thickness isn't weighed" {
  expect weighed_rows("p,5,5.0000004,2,1400,101\n").is_empty()
}

fn coded_rows(rows: Str) -> List<Text> {
  settings = Settings { weighing: Weighing("bd", "stones"), codes: [Code("999")] }
  described("pit,top,bottom,bd,stones\n{rows}", "p", settings)
}

test "a depth is matched with the codes before it's rounded" {
  expect coded_rows("p,0,{each("999.0000001", "998.9999999")},1,\n") == ["line 2 (0-999) bd=1"]
}

test "a row with a coded bottom goes down without end" {
  expect coded_rows("p,10,999,,100\n") == ["line 2 (10-1000000000000) stones=100"]
  expect coded_rows("p,10,999,,\np,1000,1010,1,\n")
    == ["line 3 (1000-1010) overlaps line 2 (10 and below)"]
}

test "a horizon may reach past a code, but can't be split at it" {
  expect coded_rows("p,0,1000,1,\n") == ["line 2 (0-1000) bd=1"]
  expect coded_rows("p,0,999,1,\np,999,1000,1,\n") == [
    "line 2: it has a measurement, but no bottom",
    `line 3: top "999" is a code for a missing value`,
  ]
}

test "a code under top doesn't hide a second row of headings" {
  text = "pit,top,bottom,999\npit,999,top,bottom\n"
  expect PitFile.read(text, Settings { codes: [Code("999")] }) fails BadRow.other_headings(2)
}
