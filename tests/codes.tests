// Missing values, and the codes that --missing names for them.
import server/scenarios { CommandResult, run_command }
import /src/headings { Settings }
import /src/main { refusals, with_tool }
import /src/missing { Code, is_depth_code, is_empty_na_or_code }
import /src/pit_file { BadRow, PitFile }
import /src/weighing { Weighing }
import ./helpers { by_mass, described, stock_header }
import ./untidy_files { Lines, PitName, Top, file_text }

// ## In a measurement

test "an empty cell or NA is missing, and 0 isn't" {
  expect described("pit,top,bottom,a,b,c,d\np,0,5,,NA, ,0\n", "p") == ["line 2 (0-5) d=0"]
}

fn is_missing_with(code: Str, cell: Str) -> Bool { is_empty_na_or_code(cell, [Code(code)]) }

test "a code in words matches just its own text" {
  expect is_missing_with(each("n.d.", " n.d. "), each("n.d.", "", "NA"))
  expect not is_missing_with("n.d.", each("N.D.", "n.d", "n.d..", "0"))
}

test "a code that's a number matches any spelling of it" {
  expect is_missing_with(each("-9999", "-9999.00"), each("-9999", "-9999.0", "-9.999E3", "-09999"))
  expect not is_missing_with("-9999", each("9999", "-999.9", "-99990", "-9999.0000000001"))
  expect is_missing_with("0", each("-0", "0.0", "0e9"))
}

test "a code may have more decimal places than a measurement" {
  expect is_missing_with("1.17549435e-38", "1.175494350E-38")
  expect not is_missing_with("1.17549435e-38", each("1.17549436e-38", "0"))
}

test "a named code is a missing measurement, but a small one is still a depth" with scenarios {
  input = "pit,top,bottom,clay,pH\na,0,10,4,n.d.\na,10,20,-9999,6\na,20,30,-9999.0,7\n"
  expected = """
    pit,top,bottom,property,mean,coverage
    a,0,30,clay,4,0.333333
    a,0,30,pH,6.5,0.666666
    a,10,30,clay,,0
    a,10,30,pH,6.5,1

    """

  with_tool(() => {
    codes = "--missing -9999 --missing n.d. --missing 10"
    expect run_command("- --intervals 0-30,10-30 {codes}", input: input)
      == CommandResult { stdout: expected }
  })
}

test "a named code gives just what an empty cell would" (lines: Lines) with scenarios {
  // The codes come from every other line, so that they match depths and names too.
  var words = List<Text>(), values = List<Int>()
  for at, line in lines {
    if at % 2 == 0 and line is :layer(layer) {
      words.push(layer.pit.name)
      values.push(layer.top)
      if layer.clay is :mistyped { words.push("<1") }
      if layer.clay is :measured(value) { values.push(value) }
    }
  }

  var emptied = copy lines
  for edit line in emptied {
    if edit line is :layer(layer) {
      if layer.clay is :mistyped and words.has("<1") { layer.clay = :empty }
      if layer.clay is :measured(value) and values.has(value) { layer.clay = :empty }
    }
  }

  ending = each("", ".0", "0e-1")
  codes = words + values.map(value => "{value}{ending}")
  options = codes.map(code => " --missing {code}").join("")
  with_tool(() => {
    expect run_command("- --intervals 2-12{options}", input: file_text(lines))
      == run_command("- --intervals 2-12", input: file_text(emptied))
  })
}

// ## In a list

test "commas separate codes" with scenarios {
  input = "pit,top,bottom,clay\na,0,10,4\na,10,20,-9999\na,20,30,-99.0\nb,0,15,n.d.\nb,15,30,0\n"
  expected = "pit,top,bottom,property,mean,coverage\na,0,30,clay,4,0.333333\nb,0,30,clay,0,0.5\n"
  codes = each("-9999,-99,n.d.", "'-9999, -99,' --missing n.d.")
  with_tool(() => {
    expect run_command("- --intervals 0-30 --missing {codes}", input: input)
      == CommandResult { stdout: expected }
  })
}

table Mark | cell: Str {
  large    | "-9999"
  small    | "-99"
  zero     | "0"
  empty    | ""
}

table Joint | typed: Str {
  comma     | ","
  spaced    | " , "
  option    | "' --missing '"
}

test "a cell is missing just if its code is named, however the codes are listed" (
  codes: List<(Joint, Mark)>,
) with scenarios {
  var input = "pit,top,bottom,c\n", expected = "pit,top,bottom,property,mean,coverage\n"
  for mark in Mark.all {
    is_missing = mark is :empty or codes.any(((_, named)) => named == mark)
    input.add("{mark.name},0,5,{mark.cell}\n")
    expected.add("{mark.name},0,5,c,{if is_missing { ",0" } else { "{mark.cell},1" }}\n")
  }

  list = codes.map(((joint, mark)) => "{joint.typed}{mark.cell}").join("")
  with_tool(() => {
    expect run_command("- --intervals 0-5 --missing '{list}'", input: input)
      == CommandResult { stdout: expected }
  })
}

// ## In a top or a bottom

test "a code is no depth, unless it's a number above -999 and below 999" {
  far = each("999", "-999", "999.000", "-9.99e2", "1e3", "1e999", "n.d.")
  expect is_depth_code(far, [Code(far)])

  near = each("0", "99", "9.9e2", "-998.9999999", "998.{"9".repeat(50)}", "1e-999")
  expect not is_depth_code(near, [Code(near), Code(far)])
}

test "a named code is no depth, unless it's a number that could be one" with scenarios {
  input = """
    pit,top,bottom,clay
    a,0,10,4
    a,10,999,6
    b,-9999,80,4
    c,0,20,4
    c,20,-9999.0,-9999
    d,0,99,5
    d,99,n.d.,
    999,0,9999,7
    """

  expected = """
    pit,top,bottom,property,mean,coverage
    c,0,30,clay,4,0.666666
    c,100,200,clay,,0
    d,0,30,clay,5,1
    d,100,200,clay,,0
    999,0,30,clay,7,1
    999,100,200,clay,7,1

    """

  with_tool(() => {
    codes = "--missing -9999 --missing 999 --missing 99 --missing n.d."
    found = run_command("- --intervals 0-30,100-200 {codes}", input: input)
    expect found.exit_code == 1 and found.stdout == expected
    expect refusals(found) == [
      "a is refused: line 3: it has a measurement, but no bottom",
      `b is refused: line 4: top "-9999" is a code for a missing value`,
    ]
  })
}

fn coded_rows(rows: Str) -> List<Text> {
  settings = Settings { weighing: Weighing("bd", "stones"), codes: [Code("999")] }
  described("pit,top,bottom,bd,stones\n{rows}", "p", settings)
}

test "a depth is matched with the codes before it's rounded" {
  expect coded_rows("p,0,{each("999.0000001", "998.9999999")},1,\n") == ["line 2 (0-999) bd=1"]
}

test "a row with a coded bottom goes down without end" {
  expect coded_rows("p,10,999,,100\n") == ["line 2 (10-1000000000000) stones=100"]
  expect coded_rows("p,10,999,,\np,1000,1010,1,\n")
    == ["line 3 (1000-1010) overlaps line 2 (10 and below)"]
}

test "codes may stand for a density that's filled and for the bottom of rock" with scenarios {
  input = """
    pit,top,bottom,soc,bd,stones
    a,0,10,4,1,0
    a,10,10,,,100
    a,10,20,2,999,50
    a,20,30,1,1.4,0
    a,30,999,,,100
    """

  expected = """
    {stock_header}a,0,2000,soc,2.2,0.015,66
    a,0,2000,bd,1.2,0.01,
    a,0,2000,stones,16.6667,0.015,

    """

  with_tool(() => {
    options = "--intervals 0-2000 --missing 999 {by_mass} --stock soc=% --fill-density"
    expect run_command("- {options}", input: input) == CommandResult { stdout: expected }
  })
}

test "a horizon may reach past a code, but can't be split at it" {
  expect coded_rows("p,0,1000,1,\n") == ["line 2 (0-1000) bd=1"]
  expect coded_rows("p,0,999,1,\np,999,1000,1,\n") == [
    "line 2: it has a measurement, but no bottom",
    `line 3: top "999" is a code for a missing value`,
  ]
}

test "a code under top doesn't hide a second row of headings" {
  text = "pit,top,bottom,999\npit,999,top,bottom\n"
  expect PitFile.read(text, Settings { codes: [Code("999")] }) fails BadRow.other_headings(2)
}

type Unknown = neither | top | bottom
type VagueLayers = List<(PitName, Top, Unknown, i8?)> where it.size <= 6

fn vague_text(layers: VagueLayers, unknown_depth: Str) -> Text {
  var text = "pit,top,bottom,clay\n"
  for (pit, top, unknown, clay) in layers {
    depths = match unknown {
      :neither => "{top},{top + 1}"
      :top => "{unknown_depth},{top + 1}"
      :bottom => "{top},{unknown_depth}"
    }

    text.add("{pit.name},{depths},{clay.map(value => "{value}") else ""}\n")
  }

  text
}

test "a coded depth gives just the results that an empty one would" (layers: VagueLayers)
    with scenarios {
  code = each("999", "-999.0", "1e20", "n.d.")
  with_tool(() => {
    command = "- --intervals -5-0,0-12,100-200"
    coded = run_command("{command} --missing 999,-999,1e20,n.d.", input: vague_text(layers, code))
    empty = run_command(command, input: vague_text(layers, ""))
    expect coded.stdout == empty.stdout and coded.exit_code == empty.exit_code
  })
}
