// These tests run the real main on a simulated machine.
import server/scenarios { CommandResult, run_command, write_file }
import /tests/helpers { by_mass, stock_header }
import ./numbers { Number }

pub fn with_tool(scene: fn()) { scenarios.run(main, autostart: false, scene) }

pub fn bad_input(message: Str) -> CommandResult {
  CommandResult { exit_code: 2, stderr: "harmonize: {message}\n" }
}

// Returns each line of standard error, from the name of its pit on.
pub fn refusals(found: CommandResult) -> List<Text> {
  found.stderr.lines().map(line => Text(line.trim_prefix("harmonize: pit ")))
}

test "a file is put on the standard intervals" with scenarios {
  with_tool(() => {
    write_file("pits.csv", "pit,top,bottom,clay\n\"a, b\",0,10,20\n\"a, b\",10,50,35\n")
    expected = """
      pit,top,bottom,property,mean,coverage
      "a, b",0,5,clay,20,1
      "a, b",5,15,clay,27.5,1
      "a, b",15,30,clay,35,1
      "a, b",30,60,clay,35,0.666666
      "a, b",60,100,clay,,0
      "a, b",100,200,clay,,0

      """

    expect run_command("pits.csv") == CommandResult { stdout: expected }
  })
}

test "the user's intervals may overlap, and reach above the surface" with scenarios {
  with_tool(() => {
    input = "pit,top,bottom,carbon\np,-2.5,0,40\np,0,10,4\n"
    expect run_command("- --intervals -5-0,-2.5-10,0-20", input: input).stdout.lines()[1..]
      == ["p,-5,0,carbon,40,0.5", "p,-2.5,10,carbon,11.2,1", "p,0,20,carbon,4,0.5"]
  })
}

test "intervals that make no sense are refused" with scenarios {
  intervals = each("0,5,15", "0-5,", "5-0", "0-5,5-5", "0-5.0000001")
  with_tool(() => {
    refusal = run_command("- --intervals {intervals}", input: "pit,top,bottom,clay\n")
    expect refusal.exit_code == 2 and refusal.stdout == ""
    expect refusal.stderr.contains("must be like 0-30,30-100")
  })
}

test "choosing properties leaves out a column of words" with scenarios {
  with_tool(() => {
    write_file("pits.csv", "pit,top,bottom,clay,texture,pH\np,0,5,20,loam,6.5\n")
    expect run_command("pits.csv").exit_code == 1
    expect run_command("pits.csv --intervals 0-5 --property pH --property clay") == CommandResult {
      stdout: "pit,top,bottom,property,mean,coverage\np,0,5,pH,6.5,1\np,0,5,clay,20,1\n",
    }

    unknown = each("silt", "ph", "top")
    expect run_command("pits.csv --property {unknown}")
      == bad_input("pits.csv: there's no property named \"{unknown}\"")
  })
}

test "a mean is rounded to the nearest, and a coverage never to 0 or 1" with scenarios {
  with_tool(() => {
    input = "pit,top,bottom,k\np,0.000001,5.000001,1.25e-9\n"
    expect run_command("- --digits 2", input: input).stdout.lines()[1..3]
      == ["p,0,5,k,0.0000000013,0.99", "p,5,15,k,0.0000000013,0.0000001"]
    expect run_command("- --digits 0", input: input).exit_code == 2
  })
}

test "a file with no pits gives just the header" with scenarios {
  with_tool(() => {
    expect run_command("-", input: "pit,top,bottom,clay\n")
      == CommandResult { stdout: "pit,top,bottom,property,mean,coverage\n" }
  })
}

test "a file that can't be used prints no results" with scenarios {
  with_tool(() => {
    expect run_command("pits.csv") == bad_input(`"pits.csv": no such file or folder`)
    write_file("pits.csv", [0xff])
    expect run_command("pits.csv") == bad_input("pits.csv: the text isn't UTF-8")
    write_file("pits.csv", "pit,top,clay\n")
    expect run_command("pits.csv") == bad_input(`pits.csv: there's no column named "bottom"`)
    write_file("pits.csv", "pit,top,bottom\n")
    expect run_command("pits.csv") == bad_input("pits.csv: there's no column of measurements")
    write_file("pits.csv", "pit,top,bottom,clay\np,0,5,1\n ,5,9,1\n")
    expect run_command("pits.csv") == bad_input("pits.csv: the pit has no name, on line 3")
    write_file("pits.csv", "pit,top,bottom,clay\np,0,5,1\nq,0,5,\"1\n")
    expect run_command("pits.csv") == bad_input("pits.csv: a quote isn't closed, on line 3")
  })
}

test "a named code is a missing measurement, but a small one is still a depth" with scenarios {
  input = "pit,top,bottom,clay,pH\na,0,10,4,n.d.\na,10,20,-9999,6\na,20,30,-9999.0,7\n"
  expected = """
    pit,top,bottom,property,mean,coverage
    a,0,30,clay,4,0.333333
    a,0,30,pH,6.5,0.666666
    a,10,30,clay,,0
    a,10,30,pH,6.5,1

    """

  with_tool(() => {
    codes = "--missing -9999 --missing n.d. --missing 10"
    expect run_command("- --intervals 0-30,10-30 {codes}", input: input)
      == CommandResult { stdout: expected }
  })
}

test "commas separate codes" with scenarios {
  input = "pit,top,bottom,clay\na,0,10,4\na,10,20,-9999\na,20,30,-99.0\nb,0,15,n.d.\nb,15,30,0\n"
  expected = "pit,top,bottom,property,mean,coverage\na,0,30,clay,4,0.333333\nb,0,30,clay,0,0.5\n"
  codes = each("-9999,-99,n.d.", "'-9999, -99,' --missing n.d.")
  with_tool(() => {
    expect run_command("- --intervals 0-30 --missing {codes}", input: input)
      == CommandResult { stdout: expected }
  })
}

test "a named code is no depth, unless it's a number that could be one" with scenarios {
  input = """
    pit,top,bottom,clay
    a,0,10,4
    a,10,999,6
    b,-9999,80,4
    c,0,20,4
    c,20,-9999.0,-9999
    d,0,99,5
    d,99,n.d.,
    999,0,9999,7
    """

  expected = """
    pit,top,bottom,property,mean,coverage
    c,0,30,clay,4,0.666666
    c,100,200,clay,,0
    d,0,30,clay,5,1
    d,100,200,clay,,0
    999,0,30,clay,7,1
    999,100,200,clay,7,1

    """

  with_tool(() => {
    codes = "--missing -9999 --missing 999 --missing 99 --missing n.d."
    found = run_command("- --intervals 0-30,100-200 {codes}", input: input)
    expect found.exit_code == 1 and found.stdout == expected
    expect refusals(found) == [
      "a is refused: line 3: it has a measurement, but no bottom",
      `b is refused: line 4: top "-9999" is a code for a missing value`,
    ]
  })
}

// With so few names and depths, generated rows often share a pit, touch and overlap.
type PitName = west | east | north
type Top = Int where 0 <= it <= 11
type Thickness = Int where 0 <= it <= 3
type Commas = Int where 0 <= it <= 5
type Clay = measured(i8) | empty | not_available | mistyped
type Noise = Int where -1 <= it <= 1  // what a script added to a depth, in its 14th decimal place

data Layer {
  pit: PitName,
  top: Top,
  thickness: Thickness?,
  top_noise: Noise,
  bottom_noise: Noise,
  clay: Clay,
  is_quoted: Bool,
}

type Line = layer(Layer) | blank(Commas)
type Lines = List<Line> where it.size <= 12

// A layer that isn't given a thickness goes down without end.
fn Layer.covers(self, depth: Int) -> Bool {
  @top <= depth and (@thickness is not some(thickness) or depth < @top + thickness)
}

type FineDepth = Decimal(14)

fn noisy_text(depth: Int, noise: Noise) -> Text {
  if noise == 0 { "{depth}" } else { FineDepth.units(depth * 100_000_000_000_000 + noise).text() }
}

fn line_text(line: Line) -> Text {
  match line {
    :blank(commas) => " {",".repeat(commas)}"
    :layer(layer) => {
      name = if layer.is_quoted { " \"{layer.pit.name}\" " } else { "{layer.pit.name}" }
      clay = match layer.clay {
        :measured(value) => "{value}"
        :empty => ""
        :not_available => "NA"
        :mistyped => "<1"
      }

      bottom = match layer.thickness {
        some(thickness) => noisy_text(layer.top + thickness, layer.bottom_noise)
        none => if layer.top % 2 == 0 { "" } else { "NA" }
      }

      "{bottom}, {clay} ,{name},{noisy_text(layer.top, layer.top_noise)}"
    }
  }
}

fn file_text(lines: [Line]) -> Text {
  "Bottom,clay,Pit,Top\n{lines.map(line => line_text(line)).join("\n")}"
}

fn is_at_fault(layer: Layer, layers: [Layer]) -> Bool {
  for depth in 0..20 {
    if not layer.covers(depth) { continue }
    if layers.count(other => other.pit == layer.pit and other.covers(depth)) > 1 { return true }
  }

  if layer.thickness == 0 and layer.top_noise != layer.bottom_noise {
    return layer.top_noise > layer.bottom_noise
  }

  has_no_extent = layer.thickness is none | some(0)
  layer.clay is :mistyped or (has_no_extent and layer.clay is :measured(_))
}

// The mean and the coverage from 2 to 12, from slices that are one unit thick.
fn modeled_cells(pit: PitName, layers: [Layer]) -> Text {
  var sum = 0, count = 0
  for depth in 2..12 {
    for layer in layers {
      if layer.pit == pit and layer.covers(depth) and layer.clay is :measured(value) {
        sum += value
        count += 1
      }
    }
  }

  if count == 0 { return ",0" }
  mean = Number.whole(sum).divided_by(count).rounded(6, :half_up)
  if count == 10 { "{mean},1" } else { "{mean},0.{count}" }
}

test "an untidy file gives a model's rows, and just its faulty lines are named" (lines: Lines)
    with scenarios {
  layers = lines.filter_map(line => if line is :layer(layer) { layer } else { none })
  var pits = List<PitName>(), expected = "pit,top,bottom,property,mean,coverage\n"
  for layer in layers { pits.push_unique(layer.pit) }
  for pit in pits {
    if layers.any(layer => layer.pit == pit and is_at_fault(layer, layers)) { continue }
    expected.add("{pit.name},2,12,clay,{modeled_cells(pit, layers)}\n")
  }

  with_tool(() => {
    found = run_command("- --intervals 2-12", input: file_text(lines))
    expect found.stdout == expected
    expect found.exit_code == if layers.any(layer => is_at_fault(layer, layers)) { 1 } else { 0 }

    for at, line in lines {
      naming = found.stderr.lines().filter(message => {
        message.contains("line {at + 2}:") or message.contains("line {at + 2} (")
      })

      if line is :layer(layer) and is_at_fault(layer, layers) {
        expect naming.size > 0
        expect naming.all(message => message.starts_with("harmonize: pit {layer.pit.name} is "))
      } else {
        expect naming.is_empty()
      }
    }
  })
}

test "a named code gives just what an empty cell would" (lines: Lines) with scenarios {
  // The codes come from every other line, so that they match depths and names too.
  var words = List<Text>(), values = List<Int>()
  for at, line in lines {
    if at % 2 == 0 and line is :layer(layer) {
      words.push(layer.pit.name)
      values.push(layer.top)
      if layer.clay is :mistyped { words.push("<1") }
      if layer.clay is :measured(value) { values.push(value) }
    }
  }

  var emptied = copy lines
  for edit line in emptied {
    if edit line is :layer(layer) {
      if layer.clay is :mistyped and words.has("<1") { layer.clay = :empty }
      if layer.clay is :measured(value) and values.has(value) { layer.clay = :empty }
    }
  }

  ending = each("", ".0", "0e-1")
  codes = words + values.map(value => "{value}{ending}")
  options = codes.map(code => " --missing {code}").join("")
  with_tool(() => {
    expect run_command("- --intervals 2-12{options}", input: file_text(lines))
      == run_command("- --intervals 2-12", input: file_text(emptied))
  })
}

type Unknown = neither | top | bottom
type VagueLayers = List<(PitName, Top, Unknown, i8?)> where it.size <= 6

fn vague_text(layers: VagueLayers, unknown_depth: Str) -> Text {
  var text = "pit,top,bottom,clay\n"
  for (pit, top, unknown, clay) in layers {
    depths = match unknown {
      :neither => "{top},{top + 1}"
      :top => "{unknown_depth},{top + 1}"
      :bottom => "{top},{unknown_depth}"
    }

    text.add("{pit.name},{depths},{clay.map(value => "{value}") else ""}\n")
  }

  text
}

test "a coded depth gives just the results that an empty one would" (layers: VagueLayers)
    with scenarios {
  code = each("999", "-999.0", "1e20", "n.d.")
  with_tool(() => {
    command = "- --intervals -5-0,0-12,100-200"
    coded = run_command("{command} --missing 999,-999,1e20,n.d.", input: vague_text(layers, code))
    empty = run_command(command, input: vague_text(layers, ""))
    expect coded.stdout == empty.stdout and coded.exit_code == empty.exit_code
  })
}

table Mark | cell: Str {
  large    | "-9999"
  small    | "-99"
  zero     | "0"
  empty    | ""
}

table Joint | typed: Str {
  comma     | ","
  spaced    | " , "
  option    | "' --missing '"
}

test "a cell is missing just if its code is named, however the codes are listed" (
  codes: List<(Joint, Mark)>,
) with scenarios {
  var input = "pit,top,bottom,c\n", expected = "pit,top,bottom,property,mean,coverage\n"
  for mark in Mark.all {
    is_missing = mark is :empty or codes.any(((_, named)) => named == mark)
    input.add("{mark.name},0,5,{mark.cell}\n")
    expected.add("{mark.name},0,5,c,{if is_missing { ",0" } else { "{mark.cell},1" }}\n")
  }

  list = codes.map(((joint, mark)) => "{joint.typed}{mark.cell}").join("")
  with_tool(() => {
    expect run_command("- --intervals 0-5 --missing '{list}'", input: input)
      == CommandResult { stdout: expected }
  })
}

test "only the last --intervals counts, but each --property does" with scenarios {
  input = "pit,top,bottom,d13C,k\na,-2,0,-26.5,1.25e-9\na,0,29.999999,-24,NA\n"
  expected = """
    pit,top,bottom,property,mean,coverage
    a,0,30,k,,0
    a,0,30,d13C,-24,0.99
    a,-5,0,k,0.0000000013,0.4
    a,-5,0,d13C,-27,0.4

    """

  with_tool(() => {
    options = "--intervals 0-5 --intervals 0-30,-5-0 --digits 2 --property k --property d13C"
    expect run_command("- {options}", input: input) == CommandResult { stdout: expected }
  })
}

test "codes may stand for a density that's filled and for the bottom of rock" with scenarios {
  input = """
    pit,top,bottom,soc,bd,stones
    a,0,10,4,1,0
    a,10,10,,,100
    a,10,20,2,999,50
    a,20,30,1,1.4,0
    a,30,999,,,100
    """

  expected = """
    {stock_header}a,0,2000,soc,2.2,0.015,66
    a,0,2000,bd,1.2,0.01,
    a,0,2000,stones,16.6667,0.015,

    """

  with_tool(() => {
    options = "--intervals 0-2000 --missing 999 {by_mass} --stock soc=% --fill-density"
    expect run_command("- {options}", input: input) == CommandResult { stdout: expected }
  })
}
