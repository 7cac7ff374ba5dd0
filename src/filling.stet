// Estimates a horizon's missing density from the horizons that touch it.
import ./depths { Depth }
import ./numbers { Number }
import ./overlaps
import ./pits { Horizon }
import ./weighing { Weighing }

// Returns each density that the weighing fills in, by its horizon's top.
internal fn filled_densities(horizons: [Horizon], weighing: Weighing) -> Map<Depth, Number> {
  var filled = Map<Depth, Number>()
  if not weighing.fill_density { return filled }

  order = overlaps.top_down(horizons.map(horizon => horizon.depths))
  above = densities_beside(:above, horizons, order, weighing)
  below = densities_beside(:below, horizons, order.reversed(), weighing)
  for at, horizon in horizons {
    if above[at] is some(upper) and below[at] is some(lower) {
      filled[horizon.depths.top] = upper.plus(lower).divided_by(2)
    }
  }

  filled
}

type Side = above | below

// For each horizon of soil that has no density, returns the measured one that touches it on that
// side. `order` has the horizons' positions, starting from that side of the pit.
fn densities_beside(
  side: Side,
  horizons: [Horizon],
  order: [Size],
  weighing: Weighing,
) -> List<Number?> {
  var found = List<Number?>.filled(horizons.size, none)
  for step in 1..order.size {
    horizon = horizons[order[step]]
    neighbor = horizons[order[step - 1]]
    if horizon.measurements.has(weighing.density) or not touches(side, horizon, neighbor) {
      continue
    }

    if weighing.is_rock(horizon.measurements) or weighing.is_rock(neighbor.measurements) {
      continue
    }

    // Two with the same values may be the halves of one horizon, and a split mustn't lose its fill.
    found[order[step]] = if neighbor.measurements == horizon.measurements {
      found[order[step - 1]]
    } else {
      neighbor.measurements.get(weighing.density)
    }
  }

  found
}

fn touches(side: Side, horizon: Horizon, neighbor: Horizon) -> Bool {
  match side {
    :above => neighbor.depths.bottom == horizon.depths.top
    :below => neighbor.depths.top == horizon.depths.bottom
  }
}
