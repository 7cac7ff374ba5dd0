// Which densities --fill-density fills in, and what they count toward.
import server/scenarios { CommandResult, run_command }
import /src/main { bad_input, with_tool }
import ./helpers { by_mass, stock_header }

const core = "pit,top,bottom,soc,bd\ncore,0,10,25,1.1\ncore,10,20,18,\ncore,20,30,12,1.4\n"

test "--fill-density saves a stock, and leaves the density's own mean alone" with scenarios {
  expected = """
    {stock_header}core,0,30,soc,17.8133,1,66.8
    core,0,30,bd,1.25,0.666666,
    core,10,20,soc,18,1,22.5
    core,10,20,bd,,0,

    """

  with_tool(() => {
    options = "--density bd --stock soc=g/kg"
    expect run_command("- --intervals 0-30,10-20 {options} --fill-density", input: core)
      == CommandResult { stdout: expected }
    expect run_command("- --intervals 0-30 {options}", input: core) == CommandResult {
      stdout: "{stock_header}core,0,30,soc,17.72,0.666666,\ncore,0,30,bd,1.25,0.666666,\n",
    }
  })
}

test "--fill-density needs --density" with scenarios {
  with_tool(() => {
    expect run_command("- --intervals 0-30 --fill-density", input: core)
      == bad_input("--fill-density needs --density")
  })
}

test "a density is filled from rows anywhere in the file, and outside the interval" with scenarios {
  input = """
    pit,top,bottom,soc,bd
    a,20,60,1,1.6
    b,0,30,3,0.9
    a,0,5,4,1.0
    a,5,20,2,-9999
    """

  expected = """
    {stock_header}a,10,15,soc,2,1,13
    a,0,30,soc,1.85185,1,75
    b,10,15,soc,3,1,13.5
    b,0,30,soc,3,1,81

    """

  with_tool(() => {
    options = "--intervals 10-15,0-30 --property soc --missing -9999 --density bd --stock soc=%"
    expect run_command("- {options} --fill-density", input: input)
      == CommandResult { stdout: expected }
  })
}

test "a density is filled from horizons that lack the rest, but stones never are" with scenarios {
  input = """
    pit,top,bottom,soc,bd,stones
    a,0,10,,1.0,
    a,10,20,2,,25
    a,20,30,,1.4,50
    b,0,10,4,1.0,0
    b,10,20,2,,
    b,20,30,1,1.4,0
    """

  expected = """
    {stock_header}a,10,20,soc,2,1,18
    a,10,20,bd,,0,
    a,10,20,stones,25,1,
    b,10,20,soc,,0,
    b,10,20,bd,,0,
    b,10,20,stones,,0,

    """

  with_tool(() => {
    options = "--intervals 10-20 {by_mass} --stock soc=%"
    expect run_command("- {options} --fill-density", input: input)
      == CommandResult { stdout: expected }
  })
}

test "a run of lost densities is filled alike with and without --property" with scenarios {
  input = """
    pit,top,bottom,soc,clay,bd
    core,0,10,25,18,1.1
    core,10,20,18,22,
    core,20,30,18,31,
    core,30,40,12,35,1.5
    """

  carbon = "{stock_header}core,0,40,soc,17.75,1,92.3\n"
  with_tool(() => {
    command = "- --intervals 0-40 --density bd --stock soc=g/kg --fill-density"
    expect run_command("{command} --property soc", input: input) == CommandResult { stdout: carbon }
    expect run_command(command, input: input)
      == CommandResult { stdout: "{carbon}core,0,40,clay,27.1538,1,\ncore,0,40,bd,1.3,0.5,\n" }
  })
}

test "a run is filled through a horizon with no measurements, but not through a gap"
    with scenarios {
  input = """
    pit,top,bottom,soc,bd
    run,0,10,5,1
    run,10,20,4,
    run,20,25,3,
    run,25,30,2,
    run,30,40,1,1.4
    gap,0,10,5,1
    gap,10,20,4,
    gap,20,29,3,
    gap,30,40,1,1.4
    blank,0,10,5,1
    blank,10,20,4,
    blank,20,30,,
    blank,30,40,1,1.4
    """

  expected = """
    {stock_header}run,0,40,soc,2.95833,1,142
    gap,0,40,soc,2.66667,0.5,
    blank,0,40,soc,3.11111,0.75,

    """

  with_tool(() => {
    options = "--intervals 0-40 --property soc --density bd --stock soc=%"
    expect run_command("- {options} --fill-density", input: input)
      == CommandResult { stdout: expected }
  })
}

test "a density stays missing at the top and the bottom, and next to a gap or rock" with scenarios {
  input = """
    pit,top,bottom,soc,bd,stones
    first,0,10,4,,0
    first,10,30,2,1.5,0
    last,0,15,4,1.2,0
    last,15,30,2,NA,0
    gap,0,10,4,1,0
    gap,10,20,2,,0
    gap,21,31,1,1,0
    rock,0,10,4,1,0
    rock,10,20,2,,0
    rock,20,30,,2.65,100
    """

  expected = """
    {stock_header}first,0,30,soc,2,0.666666,
    last,0,30,soc,4,0.5,
    gap,0,30,soc,2.57895,0.633333,
    rock,0,30,soc,4,0.333333,

    """

  with_tool(() => {
    options = "--intervals 0-30 --property soc {by_mass} --stock soc=%"
    expect run_command("- {options} --fill-density", input: input)
      == CommandResult { stdout: expected }
  })
}

test "a density that can't be read or is out of range isn't filled, and refuses its pit"
    with scenarios {
  input = """
    pit,top,bottom,soc,bd
    a,0,10,4,1.1
    a,10,20,2,{each("lost", "0", "1400")}
    a,20,30,1,1.4
    b,0,10,5,1
    b,10,20,4,
    b,20,30,3,1.2
    b,30,40,2,
    b,40,50,1,1.6
    """

  with_tool(() => {
    options = "--intervals 0-50 --property soc --density bd"
    found = run_command("- {options} --fill-density", input: input)
    expect found.exit_code == 1 and found.stderr.contains("line 3")
    expect found.stdout == "pit,top,bottom,property,mean,coverage\nb,0,50,soc,2.7619,1\n"
    expect found.stderr == run_command("- {options}", input: input).stderr
  })
}

test "a filled density survives a split, rounding and rows with no thickness" with scenarios {
  middle = each(
    "core,10,13,18,,0\ncore,13,20,18.0,-9999,0e0",
    "core,10,10.0000001,18,,0\ncore,10.0000001,20,18,,0",
    "core,10.00000000000001,19.99999999999999,18,,0",
    "core,10,10,,,\ncore,10,20,18,,0\ncore,20,20,,2.65,100",
  )

  input = "pit,top,bottom,soc,bd,stones\ncore,0,10,25,1.1,0\n{middle}\ncore,20,30,12,1.4,0\n"
  with_tool(() => {
    options = "--intervals 0-30 --property soc --missing -9999 {by_mass} --stock soc=g/kg"
    expect run_command("- {options} --fill-density", input: input)
      == CommandResult { stdout: "{stock_header}core,0,30,soc,17.8133,1,66.8\n" }
  })
}
