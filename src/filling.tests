import ./averages { average, harmonize, stock }
import ./pits { Pit }
import ./samples { interval, number }
import ./weighing { Stock }

// A figure that's left empty wasn't measured.
fn horizon(top: Depth, bottom: Depth, bd: Str, soc: Str = "2", stones: Str = "0") -> Horizon {
  var measurements = Map<Text, Number>()
  for (property, text) in [("bd", bd), ("soc", soc), ("stones", stones)] {
    if not text.is_empty() { measurements[property] = number(text) }
  }

  Horizon { name: "{top}", depths: interval(top, bottom), measurements }
}

fn weighing_with(fill_density: Bool) -> Weighing {
  Weighing("bd", "stones", [Stock { property: "soc", unit: :percent }], fill_density)
}

fn filled(horizons: [Horizon]) -> Pit { Pit(horizons).weighed(weighing_with(true)) }

fn fills(horizons: [Horizon]) -> List<Text> {
  filled(horizons).filled_densities.map((top, density) => "{depths.depth_text(top)}: {density}")
}

test "a missing density is the plain average of the two that touch it, whatever else they are" {
  horizons = [horizon(20, 90, "1.4", "", ""), horizon(-1, 0, "1.1"), horizon(0, 20, "")]
  expect fills(horizons) == ["0: 1.25"]
  expect filled(horizons).horizons == horizons
  expect stock(filled(horizons), interval(5, 15), "soc") == number("25")
}

test "a filled density is cut off after 40 decimal places, but never to 0" {
  lower = each("1e-40", "2e-40")
  expect fills([horizon(0, 1, "1e-40"), horizon(1, 2, ""), horizon(2, 3, lower)])
    == ["1: {number("1e-40")}"]
}

test "a density stays missing at either end, and next to the thinnest gap or rock" {
  upper = horizon(0, 10, "1")
  middle = horizon(10, 20, "")
  lower = horizon(20, 30, "2")
  expect fills([]).is_empty() and fills([middle]).is_empty()
  expect fills([upper, middle]).is_empty() and fills([middle, lower]).is_empty()
  expect fills([horizon(0, 9.999999, "1"), middle, lower]).is_empty()
  expect fills([upper, middle, horizon(20.000001, 30, "2")]).is_empty()
  expect fills([horizon(0, 10, "2.65", stones: "100"), middle, lower]).is_empty()
  expect fills([upper, middle, horizon(20, 30, "2.65", stones: "100")]).is_empty()
  expect fills([upper, horizon(10, 20, "", stones: "100"), lower]).is_empty()
}

test "a horizon keeps its filled density when it's split" {
  ends = [horizon(0, 10, "1"), horizon(20, 30, "2")]
  parts = [horizon(10, 11, ""), horizon(11, 19, "", "2.0"), horizon(19, 20, "")]
  expect fills(ends[..] + parts[..]) == ["10: 1.5", "11: 1.5", "19: 1.5"]
}

test "a run is filled whatever its values, unless rock interrupts it" {
  others = [horizon(0, 10, "1"), horizon(10, 15, ""), horizon(20, 30, "2")]
  second = horizon(15, 20, "", each("2", "3", ""), each("0", "1", ""))
  expect fills(others[..] + [second]) == ["10: 1.5", "15: 1.5"]
  expect fills(others[..] + [horizon(15, 20, "", stones: "100")]).is_empty()
}

test "weighing a pit again forgets what was filled" {
  horizons = [horizon(0, 10, "1"), horizon(10, 20, ""), horizon(20, 30, "2")]
  expect average(filled(horizons).weighed(weighing_with(false)), interval(10, 20), "soc").mean
    is none
}

// With so few values, generated horizons often have the same ones.
type Density = Int where 1 <= it <= 3
type Ground = gap | rock | measured(Density) | lost(is_rich: Bool) | lost_with_stones | all_lost
type Column = List<Ground> where it.size <= 12

fn Ground.horizon(self, top: Depth, bottom: Depth) -> Horizon? {
  match self {
    :gap => none
    :rock => horizon(top, bottom, "2.65", stones: "100")
    :measured(density) => horizon(top, bottom, "{density}", "{density + 4}")
    :lost(is_rich) => horizon(top, bottom, "", if is_rich { "9" } else { "1" })
    :lost_with_stones => horizon(top, bottom, "", "1", "")
    :all_lost => horizon(top, bottom, "", "", "")
  }
}

fn Ground.is_lost(self) -> Bool { self is :lost(_) | :lost_with_stones | :all_lost }

// The model looks past the other layers that lost theirs, and types in each density by hand.
test "matches densities that are typed in, except in their own mean" (column: Column) {
  var horizons = List<Horizon>()
  for at, ground in column {
    layer = ground.horizon(Depth(at), Depth(at + 1)) else continue
    horizons.insert(horizons.size / 2, layer)
  }

  var typed = List<Horizon>()
  for at, ground in column {
    var layer = ground.horizon(Depth(at), Depth(at + 1)) else continue
    if ground.is_lost()
        and column[..at].last_where(other => not other.is_lost()) is some(:measured(upper))
        and column[at..].first_where(other => not other.is_lost()) is some(:measured(lower)) {
      layer.measurements["bd"] = Number.whole(upper + lower).divided_by(2)
    }

    typed.push(layer)
  }

  intervals = List.filled_by(12, at => interval(Depth(at), Depth(at + 1))) + [interval(0, 5)]
  plain = weighing_with(false)
  expect harmonize(filled(horizons), intervals, ["soc"])
    == harmonize(Pit(typed).weighed(plain), intervals, ["soc"])
  expect harmonize(filled(horizons), intervals, ["bd", "stones"])
    == harmonize(Pit(horizons).weighed(plain), intervals, ["bd", "stones"])
}
