// A soil pit, which is a stack of horizons that don't overlap.
import ./depths { Depth, Interval }
import ./filling
import ./numbers { Number }
import ./overlaps
import ./weighing { OutOfRange, Weighing, can_be_weighed }

// The measurements are by property, such as "clay". One that wasn't made is left out.
pub data Horizon { name: Text, depths: Interval, measurements: Map<Text, Number> }

// The horizons may be in any order, with gaps between them. They count by their thickness, unless
// the pit has a weighing.
pub type Pit {
  pub readonly horizons: List<Horizon>,
  pub readonly weighing: Weighing? = none,

  // By their horizons' tops. They're kept apart, so that none is ever taken for a measurement.
  pub readonly filled_densities: Map<Depth, Number> = Map(),
}
  claim are_apart(@horizons)
  claim can_all_be_weighed(@horizons, @weighing)
  claim filling.are_filled(@filled_densities, @horizons, @weighing)
  claim every _, density in @filled_densities { density.exact() > 0 }

pub data Overlap { upper: Horizon, lower: Horizon }

// Why a pit was refused. Each horizon that overlaps another is in at least one of the pairs.
pub data Overlapping { pairs: List<Overlap> }

Overlap is Shown {
  fn text(self) -> Text {
    "{@upper.name} ({@upper.depths}) overlaps {@lower.name} ({@lower.depths})"
  }
}

Overlapping is Shown {
  fn text(self) -> Text { @pairs.map(pair => pair.text()).join("; ") }
}

pub fn Pit.new(horizons: [Horizon]) -> Pit fails Overlapping {
  claim succeeds == are_apart(horizons)
  claim if succeeds {
    identical(result.horizons, horizons) and result.weighing is none
  }

  // No horizon is blamed wrongly: each pair is two different ones of these, and they do overlap.
  claim if fails Overlapping { pairs } {
    every pair in pairs { is_overlap_in(horizons, pair) }
  }

  // A refusal names every offending horizon.
  claim if fails Overlapping { pairs } {
    every i, horizon in horizons {
      every j, other in horizons {
        if i != j and horizon.depths.overlaps(other.depths) {
          any pair in pairs {
            identical(pair.upper, horizon) or identical(pair.lower, horizon)
          }
        }
      }
    }
  }

  found = overlaps.find(horizons.map(horizon => horizon.depths))
  if found.is_empty() { return Pit { horizons: copy horizons } }

  fail Overlapping {
    pairs: found.map(pair => Overlap { upper: horizons[pair.upper], lower: horizons[pair.lower] }),
  }
}

pub data Implausible { horizon: Horizon, measurement: OutOfRange }

// Why a pit can't be weighed: each measurement that's out of range.
pub data Unweighable { faults: List<Implausible> }

Unweighable is Shown {
  fn text(self) -> Text {
    @faults.map(fault => "{fault.horizon.name}: {fault.measurement}").join("; ")
  }
}

// Returns the same pit, with its horizons counting by their mass of fine earth.
pub fn Pit.weighed(take self, weighing: Weighing) -> Pit fails Unweighable {
  claim succeeds == can_all_be_weighed(@horizons, weighing)
  claim if succeeds {
    identical(result.horizons, @horizons) and identical(result.weighing, weighing)
  }

  var faults = List<Implausible>()
  for horizon in @horizons {
    for measurement in weighing.out_of_range(horizon.measurements) {
      faults.push(Implausible { horizon, measurement })
    }
  }

  if not faults.is_empty() { fail Unweighable { faults } }
  filled_densities = filling.filled_densities(@horizons, weighing)
  Pit { ..self, weighing, filled_densities }
}

pub spec fn can_all_be_weighed(horizons: [Horizon], weighing: Weighing?) -> Bool {
  if weighing is some(own) {
    every horizon in horizons { can_be_weighed(horizon.measurements, own) }
  }
}

// Whether each horizon lies wholly above or wholly below each of the others.
pub spec fn are_apart(horizons: [Horizon]) -> Bool {
  every j in 0..horizons.size {
    every i in 0..j {
      horizons[i].depths.bottom <= horizons[j].depths.top
        or horizons[j].depths.bottom <= horizons[i].depths.top
    }
  }
}

// Whether the pair is two horizons at different positions, the lower starting inside the upper.
pub spec fn is_overlap_in(horizons: [Horizon], pair: Overlap) -> Bool {
  pair.upper.depths.top <= pair.lower.depths.top < pair.upper.depths.bottom
    and any i, upper in horizons {
      any j, lower in horizons {
        i != j and identical(pair.upper, upper) and identical(pair.lower, lower)
      }
    }
}
