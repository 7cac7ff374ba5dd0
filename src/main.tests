// Runs the real main on a simulated machine, to test its general options and its exit codes. Each
// of the command's other rules has a file in tests/, which uses the helpers here.
import server/scenarios { CommandResult, run_command, write_file }

pub fn with_tool(scene: fn()) { scenarios.run(main, autostart: false, scene) }

pub fn bad_input(message: Str) -> CommandResult {
  CommandResult { exit_code: 2, stderr: "harmonize: {message}\n" }
}

// Returns each line of standard error, from the name of its pit on.
pub fn refusals(found: CommandResult) -> List<Text> {
  found.stderr.lines().map(line => Text(line.trim_prefix("harmonize: pit ")))
}

test "a file is put on the standard intervals" with scenarios {
  with_tool(() => {
    write_file("pits.csv", "pit,top,bottom,clay\n\"a, b\",0,10,20\n\"a, b\",10,50,35\n")
    expected = """
      pit,top,bottom,property,mean,coverage
      "a, b",0,5,clay,20,1
      "a, b",5,15,clay,27.5,1
      "a, b",15,30,clay,35,1
      "a, b",30,60,clay,35,0.666666
      "a, b",60,100,clay,,0
      "a, b",100,200,clay,,0

      """

    expect run_command("pits.csv") == CommandResult { stdout: expected }
  })
}

test "the user's intervals may overlap, and reach above the surface" with scenarios {
  with_tool(() => {
    input = "pit,top,bottom,carbon\np,-2.5,0,40\np,0,10,4\n"
    expect run_command("- --intervals -5-0,-2.5-10,0-20", input: input).stdout.lines()[1..]
      == ["p,-5,0,carbon,40,0.5", "p,-2.5,10,carbon,11.2,1", "p,0,20,carbon,4,0.5"]
  })
}

test "intervals that make no sense are refused" with scenarios {
  intervals = each("0,5,15", "0-5,", "5-0", "0-5,5-5", "0-5.0000001")
  with_tool(() => {
    refusal = run_command("- --intervals {intervals}", input: "pit,top,bottom,clay\n")
    expect refusal.exit_code == 2 and refusal.stdout == ""
    expect refusal.stderr.contains("must be like 0-30,30-100")
  })
}

test "choosing properties leaves out a column of words" with scenarios {
  with_tool(() => {
    write_file("pits.csv", "pit,top,bottom,clay,texture,pH\np,0,5,20,loam,6.5\n")
    expect run_command("pits.csv").exit_code == 1
    expect run_command("pits.csv --intervals 0-5 --property pH --property clay") == CommandResult {
      stdout: "pit,top,bottom,property,mean,coverage\np,0,5,pH,6.5,1\np,0,5,clay,20,1\n",
    }

    unknown = each("silt", "ph", "top")
    expect run_command("pits.csv --property {unknown}")
      == bad_input("pits.csv: there's no property named \"{unknown}\"")
  })
}

test "only the last --intervals counts, but each --property does" with scenarios {
  input = "pit,top,bottom,d13C,k\na,-2,0,-26.5,1.25e-9\na,0,29.999999,-24,NA\n"
  expected = """
    pit,top,bottom,property,mean,coverage
    a,0,30,k,,0
    a,0,30,d13C,-24,0.99
    a,-5,0,k,0.0000000013,0.4
    a,-5,0,d13C,-27,0.4

    """

  with_tool(() => {
    options = "--intervals 0-5 --intervals 0-30,-5-0 --digits 2 --property k --property d13C"
    expect run_command("- {options}", input: input) == CommandResult { stdout: expected }
  })
}

test "a mean is rounded to the nearest, and a coverage never to 0 or 1" with scenarios {
  with_tool(() => {
    input = "pit,top,bottom,k\np,0.000001,5.000001,1.25e-9\n"
    expect run_command("- --digits 2", input: input).stdout.lines()[1..3]
      == ["p,0,5,k,0.0000000013,0.99", "p,5,15,k,0.0000000013,0.0000001"]
    expect run_command("- --digits 0", input: input).exit_code == 2
  })
}

test "a file with no pits gives just the header" with scenarios {
  with_tool(() => {
    expect run_command("-", input: "pit,top,bottom,clay\n")
      == CommandResult { stdout: "pit,top,bottom,property,mean,coverage\n" }
  })
}

test "a file that can't be used prints no results" with scenarios {
  with_tool(() => {
    expect run_command("pits.csv") == bad_input(`"pits.csv": no such file or folder`)
    write_file("pits.csv", [0xff])
    expect run_command("pits.csv") == bad_input("pits.csv: the text isn't UTF-8")
    write_file("pits.csv", "pit,top,clay\n")
    expect run_command("pits.csv") == bad_input(`pits.csv: there's no column named "bottom"`)
    write_file("pits.csv", "pit,top,bottom\n")
    expect run_command("pits.csv") == bad_input("pits.csv: there's no column of measurements")
    write_file("pits.csv", "pit,top,bottom,clay\np,0,5,1\n ,5,9,1\n")
    expect run_command("pits.csv") == bad_input("pits.csv: the pit has no name, on line 3")
    write_file("pits.csv", "pit,top,bottom,clay\np,0,5,1\nq,0,5,\"1\n")
    expect run_command("pits.csv") == bad_input("pits.csv: a quote isn't closed, on line 3")
  })
}
