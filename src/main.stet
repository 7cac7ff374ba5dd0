// The command that runs the library on a file of pits.
import cli
import io
import system
import ./averages
import ./depths { Interval }
import ./headings { Settings }
import ./missing { Codes }
import ./numbers { SignificantDigits }
import ./pit_file { PitFile }
import ./pit_rows { BadPit }
import ./report
import ./weighing { Stock, Unit, Weighing }

// Averages each pit's horizons over the same depth intervals, and prints the results as CSV.
data Options {
  file: cli.FileOrDash,  // CSV with the columns pit, top, bottom and one for each property
  intervals: Intervals = globalsoilmap_intervals,  // in the same unit as the file's depths
  properties: List<Text>,  // average just this column, and any others that are named this way
  missing: List<Codes>,  // codes for a missing value, such as -9999,n.d.
  density: Text?,  // weight by soil mass, with this column as the fine earth's density in g/cm³
  stones: Text?,  // the column of stones, in percent by volume. A row with 100 is rock
  stocks: List<Text>,  // also give this property's stock in t/ha. UNIT is %, g/kg or mg/kg
  fill_density: Bool,  // estimate a missing density as the average of those above and below it
  digits: SignificantDigits = 6,  // how many significant digits to print
}

Options is cli.Cli {
  file as "FILE",
  intervals as "--intervals LIST",
  properties as "--property NAME",
  missing as "--missing LIST",
  density as "--density NAME",
  stones as "--stones NAME",
  stocks as "--stock NAME=UNIT"
}

data Intervals { list: List<Interval> }

Intervals is Shown, FromText {
  misfit = "must be like 0-30,30-100, with each top above its bottom"

  fn text(self) -> Text { @list.map(interval => interval.text()).join(",") }

  fn read(text: Str) -> Intervals? {
    var list = List<Interval>()
    for part in text.split(',') { list.push(try Interval.read(part.trim())) }
    Intervals { list }
  }
}

// These are in centimeters.
const globalsoilmap_intervals =
  Intervals.read("0-5,5-15,15-30,30-60,60-100,100-200") else panic("these are valid")

type BadOptions =
  | needs_density(option: Text)
  | bad_unit(stock: Text)
  | stock_left_out(property: Text)

BadOptions is Shown {
  fn text(self) -> Text {
    match self {
      :needs_density(option) => "{option} needs --density"
      :bad_unit(stock) => "--stock \"{stock}\" must end in =%, =g/kg or =mg/kg"
      :stock_left_out(property) => "--stock names \"{property}\", which --property leaves out"
    }
  }
}

fn Options.settings(self) -> Settings {
  Settings {
    chosen: @properties,
    weighing: @weighing(),
    codes: @missing.flat_map(codes => codes.list),
  }
}

// Returns none if the horizons are to count by their thickness.
fn Options.weighing(self) -> Weighing? {
  density = @density else {
    if @stones is not none { fail BadOptions.needs_density("--stones") }
    if not @stocks.is_empty() { fail BadOptions.needs_density("--stock") }
    if @fill_density { fail BadOptions.needs_density("--fill-density") }
    return none
  }

  stocks = @stocks.map(text => read_stock(text) else fail BadOptions.bad_unit(text))
  for stock in stocks {
    if not @properties.is_empty() and not @properties.has(stock.property) {
      fail BadOptions.stock_left_out(stock.property)
    }
  }

  Weighing(density, @stones, stocks, @fill_density)
}

// The name may have an = of its own.
fn read_stock(text: Str) -> Stock? {
  (property, some(symbol)) = text.cut_last('=') else return none
  Stock { property, unit: try Unit.all.first_where(unit => unit.symbol == symbol) }
}

fn Options.layout(self) -> report.Layout {
  report.Layout { digits: @digits, has_stock: not @stocks.is_empty() }
}

table Outcome  | exit_code: u8 {
  done         | 0
  pits_refused | 1
  bad_input    | 2
  output_lost  | 3
}

fn main() -> u8 {
  options = cli.read<Options>("harmonize") catch e { return cli.report(e) }
  run(options).exit_code
}

fn run(options: Options) -> Outcome {
  settings = options.settings() catch e {
    complain("{e}")
    return :bad_input
  }

  bytes = io.reader_or_stdin(options.file.path()).read_all() catch e {
    complain("{e}")
    return :bad_input
  }

  text = bytes.utf8() else {
    complain("{options.file.text()}: the text isn't UTF-8")
    return :bad_input
  }

  file = PitFile.read(text, settings) catch e {
    complain("{options.file.text()}: {e}")
    return :bad_input
  }

  print_results(file, options) catch e {
    complain("the output is incomplete: {e}")
    :output_lost
  }
}

fn print_results(file: PitFile, options: Options) -> Outcome {
  spec names = file.pit_names()

  // Each pit that isn't refused is printed once, and the outcome says whether that's all of them.
  claim if succeeds {
    io.printed()
      == report.header(options.layout()) + names.flat_map(name => printed_for(file, name, options))
  }

  claim if succeeds {
    result
      == if every name in names { results_text(file, name, options) succeeds } {
        :done
      } else {
        :pits_refused
      }
  }

  var outcome = Outcome.done
  io.with_stdout(print => {
    print(report.header(options.layout()))
    for name in file.pit_names() {
      text = results_text(file, name, options) catch refusal {
        for reason in refusal.reasons { complain("pit {name} is refused: {reason}") }
        outcome = :pits_refused
        continue
      }

      print(text)
    }
  })

  outcome
}

fn results_text(file: PitFile, name: Str, options: Options) -> Text fails BadPit {
  claim succeeds == (file.pit(name) succeeds)
  claim if succeeds {
    result == report.rows_text(
      name,
      averages.harmonize(file.pit(name), options.intervals.list, file.properties()),
      options.layout(),
    )
  }

  pit = file.pit(name)
  rows = averages.harmonize(pit, options.intervals.list, file.properties())
  report.rows_text(name, rows, options.layout())
}

spec fn printed_for(file: PitFile, name: Str, options: Options) -> [u8] {
  if results_text(file, name, options) returns text { text.bytes } else { [] }
}

// Prints one line on standard error, with any control characters from the file escaped.
fn complain(message: Str) { Log.line("harmonize: {system.unquoted_line(message)}") }
