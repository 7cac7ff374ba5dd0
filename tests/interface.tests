// These tests see only what another project would.
import harmonizer {
  Average, Depth, Horizon, Interval, Number, Overlapping, Pit, Row, Stock, Weighing, harmonize,
}

fn horizon(name: Str, top: Depth, bottom: Depth) -> Horizon {
  measurements = Map<Text, Number>.of_pairs([("clay", Number.whole(20))])
  Horizon { name, depths: Interval { top, bottom }, measurements }
}

test "a caller can make a table of averages" {
  interval = Interval { top: 0, bottom: 10 }
  expect harmonize(Pit([horizon("A", 0, 10)]), [interval], ["clay", "pH"]) == [
    Row {
      interval,
      property: "clay",
      average: Average { mean: Number.read("20.0"), coverage: Number.whole(1) },
    },
    Row { interval, property: "pH", average: Average { mean: none, coverage: Number.whole(0) } },
  ]
}

test "a caller can see which horizons overlap" {
  layers = [horizon("A", 0, 12), horizon("Bt", 10, 30)]
  _ = Pit(layers) catch Overlapping { pairs } {
    expect pairs.map(pair => "{pair.upper.name} {pair.lower.name}") == ["A Bt"]
    return
  }

  panic("the pit wasn't refused")
}

test "a caller can read a depth from text" {
  expect harmonizer.read_depth("15.24") == 15.24
  expect harmonizer.read_depth("deep") is none
}

test "a caller can weight by mass, and get a stock down into rock" {
  var soil = horizon("A", 0, 10), rock = horizon("R", 10, harmonizer.max_depth)
  soil.measurements["bd"] = Number.whole(2)
  soil.measurements["stones"] = Number.whole(25)
  rock.measurements["stones"] = Number.whole(100)
  weighing = Weighing("bd", "stones", [Stock { property: "clay", unit: :percent }])
  pit = Pit([soil, rock]).weighed(weighing)

  interval = Interval { top: 0, bottom: 100 }
  expect harmonizer.stock(pit, interval, "clay") == Number.whole(300)
  expect harmonize(pit, [interval], ["clay", "bd"]).map(row => row.stock)
    == [Number.whole(300), none]
}

test "a caller can have a density filled in, and tell it from a measured one" {
  var layers = [horizon("A", 0, 10), horizon("B", 10, 20), horizon("C", 20, 30)]
  layers[0].measurements["bd"] = Number.whole(1)
  layers[2].measurements["bd"] = Number.whole(3)
  stocks = [Stock { property: "clay", unit: :percent }]
  pit = Pit(layers).weighed(Weighing("bd", stocks: stocks, fill_density: true))

  expect harmonizer.stock(pit, Interval { top: 0, bottom: 30 }, "clay") == Number.whole(1200)
  expect pit.filled_densities == Map<Depth, Number>.of_pairs([(10, Number.whole(2))])
  expect not pit.horizons[1].measurements.has("bd")
}
