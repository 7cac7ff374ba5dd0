import ./depths { Depth }
import ./samples { interval, number }
import ./weighing { Stock }

fn horizon(top: Depth, bottom: Depth, values: [(Str, Str)]) -> Horizon {
  measurements = Map<Text, Number>.of(values, ((property, value)) => (property, number(value)))
  Horizon { name: "", depths: interval(top, bottom), measurements }
}

fn known(mean: Str, coverage: Str) -> Average {
  Average { mean: number(mean), coverage: number(coverage) }
}

fn no_data() -> Average { Average { mean: none, coverage: number("0") } }

// The second horizon has no pH, and nothing was sampled from 30 to 40.
fn sample_pit() -> Pit {
  Pit([
    horizon(0, 10, [("clay", "20"), ("ph", "6")]),
    horizon(10, 30, [("clay", "35")]),
    horizon(40, 50, [("clay", "0"), ("ph", "7.5")]),
  ])
}

test "a horizon is weighted by its thickness inside the interval" {
  expect average(sample_pit(), interval(0, 30), "clay") == known("30", "1")
  expect average(sample_pit(), interval(5, 15), "clay") == known("27.5", "1")
}

test "a gap or a missing measurement lowers the coverage, and not the mean" {
  expect average(sample_pit(), interval(20, 40), "clay") == known("35", "0.5")
  expect average(sample_pit(), interval(0, 50), "ph") == known("6.75", "0.4")
}

test "a measured zero counts" {
  expect average(sample_pit(), interval(20, 60), "clay") == known("17.5", "0.5")
  expect average(sample_pit(), interval(40, 50), "clay") == known("0", "1")
}

test "an interval with no data gets no value" {
  expect average(sample_pit(), interval(30, 40), "clay") == no_data()
  expect average(sample_pit(), interval(10, 30), "ph") == no_data()
  expect average(sample_pit(), interval(0, 50), "sand") == no_data()
  expect average(Pit([]), interval(0, 50), "clay") == no_data()
}

test "the widest interval holds the thickest horizon and the thinnest" {
  widest = interval(-depths.max_depth, depths.max_depth)
  thickest = Pit([horizon(widest.top, widest.bottom, [("clay", "-9e999")])])
  expect average(thickest, widest, "clay") == known("-9e999", "1")

  thinnest = Pit([horizon(0, 0.000001, [("clay", "1e-40")])])
  expect average(thinnest, widest, "clay") == known("1e-40", "5e-19")
}

test "rows follow the order of the intervals, and then of the properties" {
  expect harmonize(sample_pit(), [interval(10, 30), interval(0, 30)], ["ph", "clay"]).map(row => {
    "{row.interval} {row.property} {row.average.mean?.text() else "none"}"
  }) == ["10-30 ph none", "10-30 clay 35", "0-30 ph 6", "0-30 clay 30"]
}

test "an interval or a property that's given twice gets its rows twice" {
  twice = [interval(0, 10), interval(0, 10)]
  expect harmonize(sample_pit(), twice, ["ph", "ph"]).map(row => row.average)
    == List.filled(4, known("6", "1"))
  expect harmonize(sample_pit(), twice, []).is_empty()
  expect harmonize(sample_pit(), [], ["ph"]).is_empty()
}

type Small = Int where 1 <= it <= 8
type Stretch = gap(Small) | layer(Small, i8?)

// The model cuts the pit into slices one unit thick, and takes the plain mean of those with data.
test "matches a mean of thin slices" (stretches: List<Stretch>, top: Small, thickness: u8) {
  var slices = List<Int?>(), horizons = List<Horizon>()
  for stretch in stretches {
    match stretch {
      :gap(size) => slices.grow_by(size, none)
      :layer(size, clay) => {
        var layer = horizon(Depth(slices.size), Depth(slices.size + size), [("ph", "7")])
        if clay is some(value) { layer.measurements["clay"] = Number.whole(value) }
        horizons.insert(horizons.size / 2, layer)
        slices.grow_by(size, clay.map(value => Int(value)))
      }
    }
  }

  var sum = 0, count = 0
  for at in top..=top + thickness {
    if at < slices.size and slices[at] is some(value) {
      sum += value
      count += 1
    }
  }

  found = average(Pit(horizons), interval(Depth(top), Depth(top + thickness + 1)), "clay")
  expect found.coverage == Number.whole(count).divided_by(Int(thickness) + 1)
  expect found.mean == if count > 0 { Number.whole(sum).divided_by(count) } else { none }
}

test "splitting a horizon changes no row, even where floats would round" {
  values = [("clay", "0.1"), ("ph", "6.123456789012345")]
  below = horizon(30, 47, [("clay", "1e15")])
  cut: Depth = each(0.000001, 5, 7.3, 29.999999)
  whole = Pit([horizon(0, 30, values), below])
  split = Pit([horizon(0, cut, values), horizon(cut, 30, values), below])

  intervals = [interval(0, 5), interval(5, 15), interval(15, 60)]
  expect harmonize(split, intervals, ["clay", "ph"]) == harmonize(whole, intervals, ["clay", "ph"])
}

fn weighed(horizons: [Horizon], unit: Unit = :percent) -> Pit {
  Pit(horizons).weighed(Weighing("bd", "stones", [Stock { property: "soc", unit }]))
}

test "a horizon is weighted by its fine earth inside the interval" {
  pit = Pit([
    horizon(0, 10, [("soc", "2"), ("bd", "1"), ("stones", "0")]),
    horizon(10, 50, [("soc", "6"), ("bd", "3"), ("stones", "50")]),
  ])

  expect average(pit, interval(0, 20), "soc") == known("4", "1")
  expect average(pit.weighed(Weighing("bd")), interval(0, 20), "soc") == known("5", "1")
  expect average(weighed(pit.horizons), interval(0, 20), "soc") == known("4.4", "1")
}

test "a missing density or stones lowers the coverage, but not each other's" {
  pit = weighed([
    horizon(0, 10, [("soc", "2"), ("bd", "1"), ("stones", "0")]),
    horizon(10, 20, [("soc", "9"), ("bd", "2")]),
    horizon(20, 40, [("soc", "9"), ("stones", "30")]),
  ])

  expect average(pit, interval(0, 40), "soc") == known("2", "0.25")
  expect average(pit, interval(10, 40), "soc") == no_data()
  expect average(pit, interval(0, 40), "bd") == known("1.5", "0.5")
  expect average(pit, interval(0, 40), "stones") == known("20", "0.75")
}

test "rock adds to no mean and no coverage" {
  soil = horizon(0, 10, [("soc", "2"), ("bd", "2"), ("stones", "2")])
  rock = horizon(10, 20, [("soc", "9"), ("bd", "2650"), ("stones", "100")])
  property = each("soc", "bd", "stones")
  expect average(weighed([soil, rock]), interval(0, 20), property) == known("2", "0.5")
}

test "the least fine earth that can be written still gives a mean" {
  values = [
    ("soc", "7"),
    ("bd", "1e-40"),
    ("stones", "99.9999999999999999999999999999999999999999"),
  ]
  pit = weighed([horizon(0, 0.000001, values)])
  expect average(pit, interval(0, 1), "soc") == known("7", "0.000001")
}

test "a stock is in t/ha, whatever the unit of the measurements" {
  layers = [horizon(0, 50, [("soc", "2"), ("bd", "1.5"), ("stones", "20")])]
  expect stock(weighed(layers, :percent), interval(10, 20), "soc") == number("24")
  expect stock(weighed(layers, :g_per_kg), interval(10, 20), "soc") == number("2.4")
  expect stock(weighed(layers, :mg_per_kg), interval(10, 20), "soc") == number("0.0024")
}

test "there's no stock unless it's asked for" {
  layers = [horizon(0, 10, [("soc", "2"), ("n", "1"), ("bd", "1"), ("stones", "0")])]
  expect stock(Pit(layers), interval(0, 10), "soc") is none
  expect stock(weighed(layers), interval(0, 10), each("n", "bd", "stones")) is none
}

test "the thinnest gap or missing figure leaves no stock, but rock holds 0" {
  var values: List<(Str, Str)> = [("soc", "2"), ("bd", "1"), ("stones", "0")]
  var layers: List<Horizon> = [horizon(0, 10, values), horizon(10.000001, 20, [("stones", "100")])]
  _ = values.remove(each(0..3))
  if each(false, true) { layers.push(horizon(10, 10.000001, values)) }
  expect stock(weighed(layers), interval(0, 20), "soc") is none
  expect stock(weighed(layers), interval(0, 10), "soc") == number("20")
  expect stock(weighed(layers), interval(15, 20), "soc") == number("0")
}

type Density = Int where 1 <= it <= 5
type Quarters = Int where 0 <= it <= 3
type Percent = Int where 0 <= it <= 100
type Ground = unsampled | rock | soil(soc: Percent?, density: Density?, stones: Quarters?)

// The model weighs slices that are 1 cm thick, in quarters of a g/cm².
test "matches the mean and the stock of thin slices, by mass" (
  stretches: List<(Small, Ground)>,
  top: Small,
  thickness: Small,
) {
  var slices = List<Ground>(), horizons = List<Horizon>()
  for (size, ground) in stretches {
    var layer = horizon(Depth(slices.size), Depth(slices.size + size), [])
    slices.grow_by(size, ground)
    match ground {
      :unsampled => continue
      :rock => layer.measurements["stones"] = Number.whole(100)
      :soil(soc, density, stones) => {
        if soc is some(value) { layer.measurements["soc"] = Number.whole(value) }
        if density is some(value) { layer.measurements["bd"] = Number.whole(value) }
        if stones is some(value) { layer.measurements["stones"] = Number.whole(25 * value) }
      }
    }

    horizons.insert(horizons.size / 2, layer)
  }

  slices.grow_by(top + thickness, :unsampled)
  var carbon = 0, mass = 0, sampled = 0, is_complete = true
  for slice in slices[top..top + thickness] {
    if slice is :soil(some(soc), some(density), some(stones)) {
      carbon += soc * density * (4 - stones)
      mass += density * (4 - stones)
      sampled += 1
    } else if slice is not :rock {
      is_complete = false
    }
  }

  [row] = harmonize(weighed(horizons), [interval(Depth(top), Depth(top + thickness))], ["soc"])
    else panic("there's one interval and one property")
  expect row.average.coverage == Number.whole(sampled).divided_by(thickness)
  expect row.average.mean == if mass > 0 { Number.whole(carbon).divided_by(mass) } else { none }
  expect row.stock == if is_complete { Number.whole(carbon).divided_by(4) } else { none }
}
