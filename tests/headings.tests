// How columns are found by their headings, in joined files too, and cells that have no heading.
import csv
import random
import server/scenarios { CommandResult, run_command, write_file }
import /src/main { bad_input, with_tool }
import /src/pit_file { BadRow, PitFile }
import /src/pit_rows { BadPit }
import ./helpers { described, just_clay }

test "a spreadsheet's export is read" {
  text = "\u{feff}Pit, Horizon ,TOP,Bottom,pH,\r\n,,,,,\r\n\"hill, top\u{a0}\",Ap, 0 ,5,6.5,\r\n"
  expect PitFile.read(text).properties() == ["pH"]
  expect described(text, "hill, top") == ["Ap on line 3 (0-5) pH=6.5"]
}

test "an untidy export is put on the standard intervals" with scenarios {
  input = """
    \u{feff}BOTTOM,clay, Pit ,Top
    10,20,"hill, top",-2
    ,,
    120,8,low,50
    50,35, "hill, top" ,10

    """

  expected = """
    pit,top,bottom,property,mean,coverage
    "hill, top",0,5,clay,20,1
    "hill, top",5,15,clay,27.5,1
    "hill, top",15,30,clay,35,1
    "hill, top",30,60,clay,35,0.666666
    "hill, top",60,100,clay,,0
    "hill, top",100,200,clay,,0
    low,0,5,clay,,0
    low,5,15,clay,,0
    low,15,30,clay,,0
    low,30,60,clay,8,0.333333
    low,60,100,clay,8,1
    low,100,200,clay,8,0.2

    """

  with_tool(() => {
    write_file("pits.csv", input.replace("\n", "\r\n"))
    expect run_command("pits.csv") == CommandResult { stdout: expected }
  })
}

test "a heading can't be repeated, unless it's empty" {
  expect PitFile.read(
    ",\npit,top,bottom,clay,{each("clay", " clay ", "PIT")}\n"
  ) fails csv.ParseError { line: 2, kind: :duplicate_column }
  expect PitFile.read("pit,top,bottom,clay,, ,Clay\n").properties() == ["clay", "Clay"]
}

test "two joined files aren't read by the first one's headings" with scenarios {
  first = "pit,top,bottom,clay,sand\na,0,30,10,80\n"
  second = "pit,top,bottom,sand,clay\nb,0,30,80,10\n"
  with_tool(() => {
    expect run_command("- --intervals 0-30", input: "{first}{second}")
      == bad_input("-: there's a second row of headings, on line 3, and it differs from the first")
  })
}

test "a second row of the same headings is refused as a pit" with scenarios {
  input = "pit,top,bottom,clay\na,0,10,4\npit,top,bottom,clay\nb,0,30,9\na,10,30,7\n"
  with_tool(() => {
    found = run_command("- --intervals 0-30", input: input)
    expect found.exit_code == 1
    expect found.stdout
      == "pit,top,bottom,property,mean,coverage\na,0,30,clay,6,1\nb,0,30,clay,9,1\n"
    expect found.stderr.starts_with(`harmonize: pit pit is refused: line 3: top "top" isn't`)
  })
}

// A file of one pit, with its columns in the order given.
fn survey(name: Str, headings: [Text]) -> Text {
  cells = Map<Text, Text>.of_pairs([
    ("Pit", name),
    ("top", "0"),
    ("BOTTOM", "30"),
    ("clay", "10"),
    ("sand", "80"),
    ("silt", "5"),
  ])

  "{headings.join(",")}\n{headings.map(heading => cells[heading]).join(",")}\n"
}

test "joined files are read just if their headings are the same" (seed: u64) {
  var rng = random.new(seed)
  var first: List<Text> = ["Pit", "top", "BOTTOM", "clay", "sand"]
  rng.shuffle(edit first)
  var second = copy first
  second.swap(rng.below(5), rng.below(5))
  if each(false, true) {
    second = second.map(heading => heading.replace("sand", "silt"))
  }

  text = "{survey("a", first)}{each("", "\u{feff}", "\u{feff} ")}{survey("b", second)}"
  if first == second {
    expect described(text, "b") == described("\n\n{survey("b", second)}", "b")
  } else {
    expect PitFile.read(text) fails BadRow(_)
  }
}

test "a horizon isn't taken for headings because of its words" {
  text = "pit,horizon,top,bottom,clay,slope\npit,top,0,5,1,bottom\ntop,bottom,?,5,1,\n"
  file = PitFile.read(text.replace(",0,", each(",0,", ",0.00000001,")), just_clay())
  expect file.pit("pit").horizons.size == 1
  expect file.pit("top") fails BadPit { .. }
}

test "a number under an empty heading refuses the file" with scenarios {
  with_tool(() => {
    input = "pit,top,bottom,clay,\na,0,10,4,5\na,10,30,6,\n"
    expect run_command("- --intervals 0-30", input: input)
      == bad_input("-: the number 5 is under an empty heading, on line 2")
  })
}

test "row numbers and words may have no heading, and an unnamed code is a number" with scenarios {
  with_tool(() => {
    input = ",pit,top,bottom,clay,\n1,NA1,0,10,3,wet\n2,NA1,10,30,6,\n3,na,0,30,-9999,\n"
    expect run_command("- --intervals 0-30", input: input) == CommandResult {
      stdout: "pit,top,bottom,property,mean,coverage\nNA1,0,30,clay,5,1\nna,0,30,clay,-9999,1\n",
    }
  })
}

test "a cell with no heading refuses the file just if it's a number past the first column" {
  number = each("5", " -0.5 ", `"5"`, "0", "1e-50")
  is_number = each(true, false)
  column = each(0..=5)
  var headings: List<Text> = ["pit", "top", "bottom", "clay", "sand"]
  var cells: List<Text> = ["p", "0", "5", "1", "2"]
  headings.insert(column, " ")
  cells.insert(column, if is_number { number } else { each("", "NA", "wet", "5 cm") })

  text = "{headings.join(",")}\n{cells.join(",")}\n"
  if is_number and column > 0 {
    expect PitFile.read(text) fails BadRow(_)
    expect PitFile.read(text, just_clay()) fails BadRow(_)
  } else {
    expect described(text, "p") == ["line 2 (0-5) clay=1 sand=2"]
  }
}
