// Which pit a row goes to, which rows are ignored, and which refuse the whole file.
import csv
import server/scenarios { CommandResult, run_command }
import /src/headings { BadHeadings }
import /src/main { bad_input, with_tool }
import /src/pit_file { BadRow, PitFile }
import ./helpers { described }

test "a pit's rows needn't be together, and columns may be in any order" {
  text = "clay,bottom,top,pit\n20,10,0,west\n5,8,0,east\n35,30,10,west\n"
  expect PitFile.read(text).pit_names() == ["west", "east"]
  expect described(text, "west") == ["line 2 (0-10) clay=20", "line 4 (10-30) clay=35"]
}

test "a name is missing just if it's empty or NA" {
  start = "pit,top,bottom,clay\np,0,5,1\n"
  blank = each("", "NA", " NA ", `"NA"`)
  expect PitFile.read("{start}{blank},5,9,1\n") fails BadRow.unnamed_pit(3)

  name = each("na", "Na", "NA1", "N A", "-9999")
  expect PitFile.read("{start}{name},5,9,1\n").pit_names() == ["p", name]
}

test "a row whose pit is NA refuses the file" with scenarios {
  with_tool(() => {
    input = "pit,top,bottom,clay\nna,0,30,12\nNA,0,10,4\nNA,10,30,40\n"
    expect run_command("- --intervals 0-30", input: input)
      == bad_input("-: the pit has no name, on line 3")
  })
}

test "an empty row is ignored, wherever it is and however many cells it has" {
  empty = each("", "  ", "\t\u{a0}", ",,", ",,,", " , ,,,,", `""`)
  header = "pit,top,bottom,clay"
  expect described("{header}\na,0,10,4\n{empty}\n", "a") == ["line 2 (0-10) clay=4"]
  expect described("{header}\na,0,10,4\n{empty}", "a") == ["line 2 (0-10) clay=4"]
  expect described("{header}\n{empty}\na,0,10,4\n", "a") == ["line 3 (0-10) clay=4"]
  expect described("{empty}\n{header}\na,0,10,4\n", "a") == ["line 3 (0-10) clay=4"]
  expect PitFile.read("{empty}\n") fails BadHeadings.missing_column("pit")
}

test "a line of spaces or commas changes nothing" with scenarios {
  empty = each("   ", ",,")
  with_tool(() => {
    expect run_command("- --intervals 0-10", input: "pit,top,bottom,clay\na,0,10,4\n{empty}\n")
      == CommandResult { stdout: "pit,top,bottom,property,mean,coverage\na,0,10,clay,4,1\n" }
  })
}

test "a row that isn't empty needs a cell for each heading" {
  row = each("a", " ,,4", "a,0,10", "a,0,10,4,", ",,,,4")
  expect PitFile.read("pit,top,bottom,clay\n,,\n{row}\n") fails csv.ParseError {
    line: 3,
    kind: :wrong_cell_count,
  }
}

test "a mistake that belongs to no pit refuses the file" {
  expect PitFile.read("") fails BadHeadings.missing_column("pit")
  expect PitFile.read("pit,top,clay\n") fails BadHeadings.missing_column("bottom")
  expect PitFile.read("pit,horizon,top,bottom\n") fails BadHeadings.no_properties
  expect PitFile.read("pit,top,bottom,clay\np,0,5,1\n,5,9,1\n") fails BadRow.unnamed_pit(3)
  expect PitFile.read("pit,top,bottom,clay\np,0,5\n") fails csv.ParseError { line: 2, .. }
  expect PitFile.read("pit,top,Top,bottom,clay\n") fails csv.ParseError { line: 1, .. }
}
