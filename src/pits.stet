// A soil pit, which is a stack of horizons that don't overlap.
import ./depths { Interval }
import ./numbers { Number }
import ./overlaps

// The measurements are by property, such as "clay". One that wasn't made is left out.
pub data Horizon { name: Text, depths: Interval, measurements: Map<Text, Number> }

// The horizons may be in any order, with gaps between them.
pub type Pit { pub readonly horizons: List<Horizon> }
  claim are_apart(@horizons)

pub data Overlap { upper: Horizon, lower: Horizon }

// Why a pit was refused. Each horizon that overlaps another is in at least one of the pairs.
pub data Overlapping { pairs: List<Overlap> }

Overlap is Shown {
  fn text(self) -> Text {
    "{@upper.name} ({@upper.depths}) overlaps {@lower.name} ({@lower.depths})"
  }
}

Overlapping is Shown {
  fn text(self) -> Text { @pairs.map(pair => pair.text()).join("; ") }
}

pub fn Pit.new(horizons: [Horizon]) -> Pit fails Overlapping {
  claim succeeds == are_apart(horizons)
  claim if succeeds { identical(result.horizons, horizons) }

  // No horizon is blamed wrongly: each pair is two different ones of these, and they do overlap.
  claim if fails Overlapping { pairs } {
    every pair in pairs { is_overlap_in(horizons, pair) }
  }

  // A refusal names every offending horizon.
  claim if fails Overlapping { pairs } {
    every i, horizon in horizons {
      every j, other in horizons {
        if i != j and horizon.depths.overlaps(other.depths) {
          any pair in pairs {
            identical(pair.upper, horizon) or identical(pair.lower, horizon)
          }
        }
      }
    }
  }

  found = overlaps.find(horizons.map(horizon => horizon.depths))
  if found.is_empty() { return Pit { horizons: copy horizons } }

  fail Overlapping {
    pairs: found.map(pair => Overlap { upper: horizons[pair.upper], lower: horizons[pair.lower] }),
  }
}

// Whether each horizon lies wholly above or wholly below each of the others.
pub spec fn are_apart(horizons: [Horizon]) -> Bool {
  every j in 0..horizons.size {
    every i in 0..j {
      horizons[i].depths.bottom <= horizons[j].depths.top
        or horizons[j].depths.bottom <= horizons[i].depths.top
    }
  }
}

// Whether the pair is two horizons at different positions, the lower starting inside the upper.
pub spec fn is_overlap_in(horizons: [Horizon], pair: Overlap) -> Bool {
  pair.upper.depths.top <= pair.lower.depths.top < pair.upper.depths.bottom
    and any i, upper in horizons {
      any j, lower in horizons {
        i != j and identical(pair.upper, upper) and identical(pair.lower, lower)
      }
    }
}
