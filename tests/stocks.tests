// When --stock gives a stock, and when it refuses a pit or the options.
import server/scenarios { CommandResult, run_command, write_file }
import /src/main { bad_input, refusals, with_tool }
import ./helpers { by_mass, stock_header }

const forest = """
  pit,horizon,top,bottom,soc,bd,stones
  forest,Oa,0,8,380,0.2,0
  forest,A,8,20,45,1.0,10
  forest,Bw,20,55,9,1.4,40
  forest,R,55,,,,100
  """

test "a stock goes down into rock" with scenarios {
  expected = """
    {stock_header}forest,0,30,soc,56.2308,1,116.96
    forest,30,100,soc,9,0.357142,18.9
    forest,0,100,soc,32.5024,0.55,135.86
    forest,60,100,soc,,0,0

    """

  with_tool(() => {
    options = "--intervals 0-30,30-100,0-100,60-100 --property soc {by_mass} --stock soc=g/kg"
    expect run_command("- {options}", input: forest) == CommandResult { stdout: expected }
  })
}

test "a gap, a missing figure or bedrock that isn't rock leaves no stock" with scenarios {
  input = """
    pit,top,bottom,soc,bd,stones
    a,0,10,2,1.2,0
    a,10,20,1,-9999,0
    a,20,30,4,1.5,
    b,0,10,2,1,50
    b,10,,,,
    c,0,10,0,1,0
    c,11,,,,100
    """

  expected = """
    {stock_header}a,0,10,soc,2,1,24
    a,0,30,soc,2,0.333333,
    a,10,30,soc,,0,
    b,0,10,soc,2,1,10
    b,0,30,soc,2,0.333333,
    b,10,30,soc,,0,
    c,0,10,soc,0,1,0
    c,0,30,soc,0,0.333333,
    c,10,30,soc,,0,

    """

  with_tool(() => {
    options = "--intervals 0-10,0-30,10-30 --property soc --missing -9999 {by_mass} --stock soc=%"
    expect run_command("- {options}", input: input) == CommandResult { stdout: expected }
  })
}

test "coded stones of 100 leave no stock, and a printed stock may round past its fine earth"
    with scenarios {
  input = "pit,top,bottom,soc,bd,stones\na,0,10,2,1,0\na,10,30,,,100\nb,0,30,1000,0.3333332,0\n"
  expected = "{stock_header}a,0,30,soc,2,0.333333,\nb,0,30,soc,1000,1,1000\n"
  with_tool(() => {
    options = "--intervals 0-30 --property soc --missing 100 {by_mass} --stock soc=g/kg"
    expect run_command("- {options}", input: input) == CommandResult { stdout: expected }
  })
}

test "each stock has its own unit, and rock's other cells are ignored" with scenarios {
  input = """
    pit,top,bottom,N,P,pH,bd,stones
    a,0,10,0.2,30,5,1,0
    a,10,15,granite,0,9,0,100.0
    a,15,25,0.1,10,7,1.5,20
    a,25,25,,,,2.65,100
    """

  expected = """
    {stock_header}a,0,25,N,0.145,0.8,3.2
    a,0,25,P,19.1,0.8,0.042
    a,0,25,pH,6.09,0.8,
    a,0,25,bd,1.25,0.8,
    a,0,25,stones,10,0.8,

    """

  with_tool(() => {
    options = "--intervals 0-25 {by_mass} --stock N=% --stock P=mg/kg --digits 3"
    expect run_command("- {options}", input: input) == CommandResult { stdout: expected }
  })
}

test "a stock's unit follows the last =" with scenarios {
  with_tool(() => {
    input = "pit,top,bottom,C=org,bd\na,0,10,2,1\n"
    found = run_command("- --intervals 0-10 --density bd --stock C=org=g/kg", input: input)
    expect found.stdout.lines()[1] == "a,0,10,C=org,2,1,2"
  })
}

test "an impossible measurement refuses its pit, if its stock is asked for" with scenarios {
  input = """
    pit,top,bottom,soc,N,d13C,bd,stones
    a,0,10,380,1,-27,1,0
    b,0,10,2,1,-27,1,0
    b,10,20,-9999,1,-27,,0
    c,0,10,100,1000,-27,1,0
    d,0,10,0,-99,-25,1,0
    d,10,,-9999,,,,100
    e,0,10,2,1000.1,-27,1,0
    """

  expected = """
    {stock_header}c,0,10,soc,100,1,1000
    c,0,10,N,1000,1,1000
    c,0,10,d13C,-27,1,
    d,0,10,soc,0,1,0
    d,0,10,N,,0,
    d,0,10,d13C,-25,1,

    """

  with_tool(() => {
    options = "--intervals 0-10 --property soc --property N --property d13C --missing -99"
    found = run_command("- {options} {by_mass} --stock soc=% --stock N=g/kg", input: input)
    expect found.exit_code == 1 and found.stdout == expected
    expect refusals(found) == [
      "a is refused: line 2: soc 380 isn't from 0 to 100 %",
      "b is refused: line 4: soc -9999 isn't from 0 to 100 %",
      "e is refused: line 8: N 1000.1 isn't from 0 to 1,000 g/kg",
    ]
  })
}

test "a stock that can't be given prints no results" with scenarios {
  with_tool(() => {
    write_file("pits.csv", forest)
    expect run_command("pits.csv --intervals 0-30 --stock soc=g/kg")
      == bad_input("--stock needs --density")
    expect run_command("pits.csv --intervals 0-30 --property bd {by_mass} --stock soc=g/kg")
      == bad_input(`--stock names "soc", which --property leaves out`)
    expect run_command("pits.csv {by_mass} --stock soc=% --stock soc=g/kg")
      == bad_input(`the stock of "soc" is asked for twice`)
    for name in ["bd", "stones"] {
      expect run_command("pits.csv {by_mass} --stock {name}=%")
        == bad_input("\"{name}\" is the density or the stones, so it can't have a stock")
    }

    for name in ["silt", "top", ""] {
      expect run_command("pits.csv {by_mass} --stock {name}=%")
        == bad_input("pits.csv: there's no property named \"{name}\"")
    }

    for stock in ["soc", "soc=", "soc=ppm", "soc=G/KG", "%"] {
      expect run_command("pits.csv {by_mass} --stock {stock}")
        == bad_input("--stock \"{stock}\" must end in =%, =g/kg or =mg/kg")
    }
  })
}
