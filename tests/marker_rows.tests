// Rows with no bottom or no thickness, which mark bedrock or an absent layer.
import server/scenarios { CommandResult, run_command }
import /src/main { refusals, with_tool }
import ./helpers { described }

test "a bedrock row or an absent layer doesn't lose its pit" with scenarios {
  input = """
    pit,horizon,top,bottom,clay,note
    a,A,0,20,12,
    a,R,20,,,granite
    b,O,0,0,NA,
    b,A,0,30,9,
    b,E,10,10,,
    b,R,30,30,-9999,
    rock,R,0,NA,NA,outcrop
    """

  expected = """
    pit,top,bottom,property,mean,coverage
    a,0,40,clay,12,0.5
    b,0,40,clay,9,0.75
    rock,0,40,clay,,0

    """

  with_tool(() => {
    expect run_command("- --intervals 0-40 --property clay --missing -9999", input: input)
      == CommandResult { stdout: expected }
  })
}

test "a bedrock row that overlaps, has a measurement or is mistyped refuses its pit"
    with scenarios {
  input = """
    pit,horizon,top,bottom,clay
    a,Bw,0,30,12
    a,R,20,,
    b,A,0,20,9
    b,C,20,,15
    c,A,0,20,9
    c,C,20,20,15
    d,A,0,20,9
    d,Cr,20,,
    d,R,50,,
    e,A,0,20,9
    e,R,20,60+,
    f,A,0,10,7
    """

  with_tool(() => {
    found = run_command("- --intervals 0-40", input: input)
    expect found.exit_code == 1
    expect found.stdout == "pit,top,bottom,property,mean,coverage\nf,0,40,clay,7,0.25\n"
    expect refusals(found) == [
      "a is refused: Bw on line 2 (0-30) overlaps R on line 3 (20 and below)",
      "b is refused: C on line 5: it has a measurement, but no bottom",
      "c is refused: C on line 7: the top isn't above the bottom",
      "d is refused: R on line 10 (50 and below) overlaps Cr on line 9 (20 and below)",
      `e is refused: R on line 12: bottom "60+" isn't a number of up to 40 decimal places, within 1,000,000,000,000 of 0`,
    ]
  })
}

test "a row with no bottom overlaps just what reaches below its top, even at the deepest depth" {
  start = "pit,top,bottom,clay\np,1e12,,\n"
  expect described("{start}p,0,1e12,4\n", "p") == ["line 3 (0-1000000000000) clay=4"]
  expect described("{start}p,1e12,NA,\n", "p")
    == ["line 3 (1000000000000 and below) overlaps line 2 (1000000000000 and below)"]
}
