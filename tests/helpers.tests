// What the tests in this folder share. The helpers that run the command are in src/main.tests.
import /src/headings { Settings }
import /src/pit_file { PitFile }
import /src/weighing { Weighing }

// Describes each of a pit's horizons, or else gives the reasons why it's refused.
pub fn described(text: Str, name: Str, settings: Settings = Settings {}) -> List<Text> {
  file = PitFile.read(text, settings)
  pit = file.pit(name) catch refusal { return refusal.reasons }
  pit.horizons.map(horizon => {
    values = horizon.measurements.map((property, value) => " {property}={value}")
    "{horizon.name} ({horizon.depths}){values.join("")}"
  })
}

pub fn just_clay() -> Settings { Settings { chosen: ["clay"] } }

pub fn weighed_rows(rows: Str) -> List<Text> {
  settings = Settings { weighing: Weighing("bd", "stones") }
  described("pit,top,bottom,soc,bd,stones\n{rows}", "p", settings)
}

pub const by_mass = "--density bd --stones stones"
pub const stock_header = "pit,top,bottom,property,mean,coverage,stock\n"
