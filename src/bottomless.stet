// Rows that have a top but no bottom, and so go down without end. This finds what they overlap.
import ./depths { Depth, depth_text }
import ./pits { Horizon }

pub data Bottomless { name: Text, top: Depth }

pub Bottomless is Shown {
  fn text(self) -> Text { "{@name} ({depth_text(@top)} and below)" }
}

// Returns sentences that between them name every layer in an overlap with one of these rows.
pub fn overlaps(rows: [Bottomless], horizons: [Horizon]) -> List<Text> {
  claim result.is_empty() == are_clear(rows, horizons)

  // Whatever overlaps any of the rows overlaps the highest.
  at = rows.find_min_by(row => row.top.units) else return []
  highest = rows[at]
  var found = List<Text>()
  for horizon in horizons {
    if horizon.depths.bottom > highest.top {
      found.push("{horizon.name} ({horizon.depths}) overlaps {highest}")
    }
  }

  for other, row in rows {
    invariant found.is_empty()
      == (are_clear([highest], horizons) and (other == 0 or (other == 1 and at == 0)))

    if other != at { found.push("{row} overlaps {highest}") }
  }

  found
}

// Whether there's at most one such row, and no horizon reaches below its top.
pub spec fn are_clear(rows: [Bottomless], horizons: [Horizon]) -> Bool {
  rows.size <= 1 and every row in rows {
    every horizon in horizons { horizon.depths.bottom <= row.top }
  }
}
