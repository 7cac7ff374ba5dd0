// What a refused pit prints, and that one of its mistakes doesn't hide another.
import server/scenarios { CommandResult, run_command }
import /src/main { with_tool }
import /src/pit_file { PitFile }
import /src/pit_rows { BadPit }
import ./helpers { described }

test "a refused pit prints no rows, and the others are unaffected" with scenarios {
  with_tool(() => {
    good = "pit,horizon,top,bottom,clay\ngood,A,0,10,20\n"
    expect run_command("-", input: "{good}bad,A,0,12,20\nbad,Bt,10,30,35\nlast,A,0,5,1\n")
      == CommandResult {
        exit_code: 1,
        stdout: run_command("-", input: "{good}last,A,0,5,1\n").stdout,
        stderr: "harmonize: pit bad is refused: A on line 3 (0-12) overlaps Bt on line 4 (10-30)\n",
      }
  })
}

test "one bad cell is enough to refuse a pit" {
  row = each("p,5,9,n/a", "p,9,5,1", "p,NA,9,1", "p,5,9.{"0".repeat(40)}1,1")
  expect PitFile.read("pit,top,bottom,clay\np,0,5,1\n{row}\n").pit("p") fails BadPit { .. }
}

test "a refusal gives each bad row and each overlap" {
  text = """
    pit,horizon,top,bottom,clay
    p,A,0,12,<1
    p,Bt,10,30,35
    p,,30,30,35
    p,R,30,60+,
    q,A,0,10,1
    """

  expect described(text, "p") == [
    `A on line 2: clay "<1" isn't NA or a number of up to 40 decimal places`,
    "line 4: the top isn't above the bottom",
    `R on line 5: bottom "60+" isn't a number of up to 40 decimal places, within 1,000,000,000,000 of 0`,
    "A on line 2 (0-12) overlaps Bt on line 3 (10-30)",
  ]

  expect described(text, "q") == ["A on line 6 (0-10) clay=1"]
}

test "a cell that can't be read hides no overlap, and is ignored in a row that rounds away"
    with scenarios {
  input = """
    pit,horizon,top,bottom,clay
    a,A,0,12,<1
    a,B,10,30,35
    b,A,0,30,9
    b,X,5,5.0000004,<1
    """

  with_tool(() => {
    found = run_command("- --intervals 0-30", input: input)
    expect found.exit_code == 1
    expect found.stdout == "pit,top,bottom,property,mean,coverage\nb,0,30,clay,9,1\n"
    expect found.stderr.contains("A on line 2 (0-12) overlaps B on line 3 (10-30)")
  })
}
