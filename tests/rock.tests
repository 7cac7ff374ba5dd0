// Rows whose stones are 100.
import server/scenarios { CommandResult, run_command }
import /src/headings { Settings }
import /src/main { with_tool }
import /src/missing { Code }
import /src/pit_file { PitFile }
import /src/pit_rows { BadPit }
import /src/weighing { Weighing }
import ./helpers { stock_header, weighed_rows }

test "rock may have no bottom or no thickness, whatever its other cells say" {
  expect weighed_rows("p,10,NA,granite,0,100\np,0,10,2,1,0\np,5,5,9,2650,100.0\n")
    == ["line 3 (0-10) soc=2 bd=1 stones=0", "line 2 (10-1000000000000) bd=0 stones=100"]

  expect weighed_rows("p,1e12,,,,100\n").is_empty()
}

test "rock overlaps as any row with its depths would, and each overlap is given once" {
  expect weighed_rows("p,0,10,2,1,0\np,5,,,,100\n")
    == ["line 2 (0-10) overlaps line 3 (5 and below)"]
  expect weighed_rows("p,0,10,2,1,0\np,5,20,,,100\n") == ["line 2 (0-10) overlaps line 3 (5-20)"]
  expect weighed_rows("p,0,,,,100\np,5,,,,{each("", "100")}\n")
    == ["line 3 (5 and below) overlaps line 2 (0 and below)"]
}

test "rock needs good depths, and nothing less than 100 is rock" {
  expect weighed_rows("p,10,5,,,100\n") == ["line 2: the top isn't above the bottom"]
  expect weighed_rows("p,10,,,,99.99\n") == ["line 2: it has a measurement, but no bottom"]
  expect weighed_rows("p,10,10,,,100.01\n") == ["line 2: the top isn't above the bottom"]
}

test "stones of 100 aren't rock if that's a code, or if they aren't named as the stones" {
  text = "pit,top,bottom,bd,stones\np,0,10,2650,100\n"
  coded = Settings { weighing: Weighing("bd", "stones"), codes: [Code("100")] }
  expect PitFile.read(text, coded).pit("p") fails BadPit { .. }
  expect PitFile.read(text, Settings { weighing: Weighing("bd") }).pit("p") fails BadPit { .. }
}

test "without --stones there are none, and no rock" with scenarios {
  input = "pit,top,bottom,soc,bd,stones\na,0,10,2,1,0\na,10,20,4,3,100\n"
  expected = "{stock_header}a,0,20,soc,3.5,1,140\na,0,20,bd,2,1,\na,0,20,stones,75,1,\n"
  with_tool(() => {
    expect run_command("- --intervals 0-20 --density bd --stock soc=%", input: input)
      == CommandResult { stdout: expected }
  })
}
