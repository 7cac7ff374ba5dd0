// Weighting by soil mass, with --density and --stones.
import server/scenarios { CommandResult, run_command, write_file }
import /src/main { bad_input, refusals, with_tool }
import ./helpers { by_mass, stock_header }

test "--density weights by mass, and a horizon needs both figures to have data" with scenarios {
  input = """
    pit,horizon,top,bottom,soc,bd
    forest,Oa,0,8,380,0.2
    forest,A,8,20,45,1.0
    forest,Bw,20,55,9,1.4
    field,Ap,0,15,20,
    field,B,15,30,NA,1.5
    """

  expected = """
    pit,top,bottom,property,mean,coverage
    forest,0,30,soc,46.1594,1
    forest,0,30,bd,0.92,1
    field,0,30,soc,,0
    field,0,30,bd,1.5,0.5

    """

  with_tool(() => {
    expect run_command("- --intervals 0-30 --density bd", input: input)
      == CommandResult { stdout: expected }
  })
}

test "the density and the stones are read even if they aren't printed" with scenarios {
  input = """
    pit,top,bottom,soc,bd,stones,note
    a,0,10,2,1,50,wet
    a,10,20,8,1,0,
    a,20,30,9,-9999,0,
    a,30,40,granite,0,1e2,
    b,0,10,2,n.d.,101,
    c,0,10,2,1400,few,
    c,5,10,2,1,0,
    d,0,10,2,1,0,
    d,10,,,1.5,,
    """

  with_tool(() => {
    options = "--property soc --missing -9999 --density bd --stones stones"
    found = run_command("- --intervals 0-40 {options}", input: input)
    expect found.exit_code == 1
    expect found.stdout == "pit,top,bottom,property,mean,coverage\na,0,40,soc,6,0.5\n"
    expect refusals(found) == [
      `b is refused: line 6: bd "n.d." isn't NA or a number of up to 40 decimal places`,
      "b is refused: line 6: stones 101 isn't a percentage from 0 to 100",
      `c is refused: line 7: stones "few" isn't NA or a number of up to 40 decimal places`,
      "c is refused: line 7: bd 1400 isn't a density above 0 and up to 5 g/cm³",
      "c is refused: line 7 (0-10) overlaps line 8 (5-10)",
      "d is refused: line 10: it has a measurement, but no bottom",
    ]
  })
}

test "a density or stones out of range refuses its pit, and so does rock that overlaps"
    with scenarios {
  input = """
    pit,top,bottom,soc,bd,stones
    a,0,10,2,1400,0
    b,0,10,2,0,0
    c,0,10,2,1,101
    d,0,10,2,1,-1
    e,0,10,2,1,0
    e,5,,,,100
    f,0,10,2,1,0
    f,10,,,1.5,
    g,0,10,2,5,99
    """

  with_tool(() => {
    found = run_command("- --intervals 0-10 --property soc {by_mass} --stock soc=%", input: input)
    expect found.exit_code == 1 and found.stdout == "{stock_header}g,0,10,soc,2,1,1\n"
    expect refusals(found) == [
      "a is refused: line 2: bd 1400 isn't a density above 0 and up to 5 g/cm³",
      "b is refused: line 3: bd 0 isn't a density above 0 and up to 5 g/cm³",
      "c is refused: line 4: stones 101 isn't a percentage from 0 to 100",
      "d is refused: line 5: stones -1 isn't a percentage from 0 to 100",
      "e is refused: line 6 (0-10) overlaps line 7 (5 and below)",
      "f is refused: line 9: it has a measurement, but no bottom",
    ]
  })
}

test "a density or stones that can't be used prints no results" with scenarios {
  with_tool(() => {
    write_file("pits.csv", "pit,top,bottom,soc,bd,stones\na,0,10,2,1,0\n")
    expect run_command("pits.csv --stones stones") == bad_input("--stones needs --density")
    expect run_command("pits.csv --density bd --stones bd")
      == bad_input(`"bd" can't be both the density and the stones`)

    unknown = each("rho", "BD", "top", "")
    option = each("--density", "--property soc --density", "--density bd --stones")
    expect run_command("pits.csv {option}={unknown}")
      == bad_input("pits.csv: there's no property named \"{unknown}\"")
  })
}
