// Rows that have a top but no bottom, and so go down without end.
import ./depths { Depth, Interval, depth_text, max_depth }
import ./numbers { Number }
import ./pits { Horizon }

pub data Bottomless {
  name: Text,
  top: Depth,
  rock: Map<Text, Number>?,  // its measurements, if it's rock
}

pub Bottomless is Shown {
  fn text(self) -> Text { "{@name} ({depth_text(@top)} and below)" }
}

// Rock is a horizon down to the deepest depth. Any other such row leaves a gap.
pub fn Bottomless.horizon(self) -> Horizon? {
  Horizon { name: @name, depths: try Interval.between(@top, max_depth), measurements: try @rock }
}

// Returns sentences that between them name every layer in an overlap with one of these rows.
pub fn overlaps(rows: [Bottomless], horizons: [Horizon]) -> List<Text> {
  claim result.is_empty() == are_clear(rows, horizons)

  // Whatever overlaps any of the rows overlaps the highest.
  at = rows.find_min_by(row => row.top.units) else return []
  highest = rows[at]
  var found = List<Text>()
  for horizon in horizons {
    if horizon.depths.bottom > highest.top {
      found.push("{horizon.name} ({horizon.depths}) overlaps {highest}")
    }
  }

  for other, row in rows {
    invariant found.is_empty()
      == (are_clear([highest], horizons) and (other == 0 or (other == 1 and at == 0)))

    if other != at { found.push("{row} overlaps {highest}") }
  }

  found
}

// Whether there's at most one such row, and no horizon reaches below its top.
pub spec fn are_clear(rows: [Bottomless], horizons: [Horizon]) -> Bool {
  rows.size <= 1 and every row in rows {
    every horizon in horizons { horizon.depths.bottom <= row.top }
  }
}
