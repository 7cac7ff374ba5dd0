// Uses the library without the command.
import harmonizer { Depth, Horizon, Interval, Number, Pit, average }

fn horizon(name: Str, top: Depth, bottom: Depth, clay: Number) -> Horizon {
  Horizon { name, depths: Interval { top, bottom }, measurements: Map.of_pairs([("clay", clay)]) }
}

fn main() {
  // This fails if the horizons overlap.
  pit = Pit([horizon("A", 0, 10, Number.whole(20)), horizon("Bt", 10, 30, Number.whole(36))])

  clay = average(pit, Interval { top: 0, bottom: 60 }, "clay")
  match clay.mean {
    some(mean) => Console.print("{mean.rounded(3, :half_up)}% clay, coverage {clay.coverage}")
    none => Console.print("no data")
  }
}
