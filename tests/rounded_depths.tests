// Depths that have more than 6 decimal places.
import server/scenarios { CommandResult, run_command }
import /src/main { with_tool }
import ./helpers { described, weighed_rows }

test "converted depths don't lose their pit" with scenarios {
  input = """
    pit,top,bottom,clay
    a,0,83.82000000000001,10
    a,83.82,100,60
    b,0,27.939999999999998,10
    b,27.939999999999998,27.94,10
    b,27.94,100,10
    c,0,33.33333333,8
    c,33.33333333,66.66666667,8
    c,66.66666667,100,8
    """

  expected = """
    pit,top,bottom,property,mean,coverage
    a,0,100,clay,18.09,1
    b,0,100,clay,10,1
    c,0,100,clay,8,1

    """

  with_tool(() => {
    expect run_command("- --intervals 0-100", input: input) == CommandResult { stdout: expected }
  })
}

test "overlaps are between rounded depths" with scenarios {
  input = """
    pit,horizon,top,bottom,clay
    a,A,0,10.0000004,10
    a,B,10,20,30
    b,A,0,10.0000005,10
    b,B,10,20,30
    """

  with_tool(() => {
    expect run_command("- --intervals 0-20", input: input) == CommandResult {
      exit_code: 1,
      stdout: "pit,top,bottom,property,mean,coverage\na,0,20,clay,20,1\n",
      stderr: "harmonize: pit b is refused: A on line 4 (0-10.000001) overlaps B on line 5 (10-20)\n",
    }
  })
}

test "a row with no bottom starts at its rounded top" {
  start = "pit,top,bottom,clay\np,0,10,4\n"
  expect described("{start}p,9.9999995,,\n", "p") == ["line 2 (0-10) clay=4"]
  expect described("{start}p,9.9999994,,\n", "p")
    == ["line 2 (0-10) overlaps line 3 (9.999999 and below)"]
}

test "a row that rounds to no thickness counts for nothing, if its top is above its bottom" {
  start = "pit,top,bottom,clay\np,0,10,4\n"
  clay = each("", "99", "<1")
  expect described("{start}p,5,5.0000004,{clay}\n", "p") == ["line 2 (0-10) clay=4"]
  expect described("{start}p,5.0000004,5,{clay}\n", "p")
    == ["line 3: the top isn't above the bottom"]
}

test "a row that rounds to no thickness isn't weighed" {
  expect weighed_rows("p,5,5.0000004,2,1400,101\n").is_empty()
}
