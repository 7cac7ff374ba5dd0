import ./depths { Depth }
import ./samples { number }
import ./weighing { Stock, Unit }

fn horizon(name: Str, top: Depth, bottom: Depth) -> Horizon {
  Horizon { name, depths: Interval { top, bottom }, measurements: Map() }
}

test "horizons that touch or leave gaps make a pit" {
  horizons = [horizon("B", 10, 30), horizon("A", 0, 10), horizon("C", 45, 60)]
  expect Pit(horizons).horizons == horizons
  expect Pit([]).horizons.is_empty()
}

test "a refusal names the horizons that overlap, and no others" {
  horizons = [
    horizon("C", 25, 60),
    horizon("A", 0, 10),
    horizon("Bt", 10, 30),
    horizon("R", 59.5, 80),
  ]

  _ = Pit(horizons) catch refusal {
    expect "{refusal}" == "Bt (10-30) overlaps C (25-60); C (25-60) overlaps R (59.5-80)"
    return
  }

  panic("the pit should have been refused")
}

test "a horizon that's given twice overlaps itself" {
  twice = horizon("A", 0, 10)
  expect Pit([twice, twice]) fails Overlapping { pairs: [Overlap { upper: twice, lower: twice }] }
}

fn soil(name: Str, top: Depth, density: Str, stones: Str) -> Horizon {
  var layer = horizon(name, top, top + 10)
  if Number.read(density) is some(value) { layer.measurements["bd"] = value }
  if Number.read(stones) is some(value) { layer.measurements["stones"] = value }
  layer
}

test "a pit is weighed if each density and figure for stones is in range, missing or in rock" {
  horizons = [
    soil("A", 0, "1e-40", "0"),
    soil("B", 10, "5", "99.9"),
    soil("C", 20, "", ""),
    soil("R", 30, "0", "100"),
  ]

  expect Pit(horizons).weighed(Weighing("bd", "stones")).horizons == horizons
  expect Pit(horizons).weighed(Weighing("bd")) fails Unweighable { .. }
}

test "a pit that can't be weighed gives each measurement that's out of range" {
  horizons = [soil("A", 0, "0", "-0.1"), soil("B", 10, "1", "0"), soil("C", 20, "5.01", "100.1")]
  _ = Pit(horizons).weighed(Weighing("bd", "stones")) catch Unweighable(refusal) {
    expect "{refusal}".split(';').map(reason => Text(reason.trim())) == [
      "A: bd 0 isn't a density above 0 and up to 5 g/cm³",
      "A: stones -0.1 isn't a percentage from 0 to 100",
      "C: bd 5.01 isn't a density above 0 and up to 5 g/cm³",
      "C: stones 100.1 isn't a percentage from 0 to 100",
    ]

    return
  }

  panic("the pit should have been refused")
}

fn weighed_carbon(soc: Str, unit: Unit, density: Str, stones: Str) -> Pit {
  var layer = soil("A", 0, density, stones)
  layer.measurements["soc"] = number(soc)
  layer.measurements["d13C"] = Number.whole(-27)
  Pit([layer]).weighed(Weighing("bd", "stones", [Stock { property: "soc", unit }]))
}

test "outside rock, a stock's measurement is from none to all of the fine earth" {
  (unit, most) = each((Unit.percent, 100), (Unit.g_per_kg, 1000), (Unit.mg_per_kg, 1_000_000))
  density = each("1", "")
  expect weighed_carbon("0", unit, density, "0") succeeds
  expect weighed_carbon("{most}", unit, density, "0") succeeds

  impossible: Text = each("-1e-40", "{most}.{"0".repeat(39)}1")
  expect weighed_carbon(impossible, unit, density, each("0", "")) fails Unweighable { .. }
  expect weighed_carbon(impossible, unit, density, "100") succeeds
}
