// Lemmas about the slices beside a horizon. Nothing here is compiled.
part of filling

pub proof fn is_found_at(horizons: [Horizon], horizon: Horizon, depth: Int) {
  require are_apart(horizons), holds(horizon, depth)
  require any own in horizons { identical(own, horizon) }
  claim identical(horizon_at(horizons, depth), horizon)
}

// Every slice of a horizon has the same density beside it.
pub proof fn is_the_same_throughout(
  side: Side,
  horizons: [Horizon],
  weighing: Weighing,
  horizon: Horizon,
  depth: Int,
) {
  require are_apart(horizons), holds(horizon, depth)
  require any own in horizons { identical(own, horizon) }
  claim density_beside(side, horizons, weighing, depth)
    == density_beside(side, horizons, weighing, horizon.depths.top.units)
  decreases depth - horizon.depths.top.units

  if depth > horizon.depths.top.units {
    is_the_same_throughout(side, horizons, weighing, horizon, depth - 1)
  }
}

pub proof fn density_has_a_source(side: Side, horizons: [Horizon], weighing: Weighing, depth: Int) {
  require are_apart(horizons)
  claim if density_beside(side, horizons, weighing, depth) is some(density) {
    any source in horizons {
      source.measurements.get(weighing.density) == density
        and is_source(side, source, horizons, weighing, depth)
    }
  }

  decreases if side is :above { deepest + depth } else { deepest - depth }

  next = next_slice(side, depth)
  if density_beside(side, horizons, weighing, depth) is not none {
    if soil_at(horizons, weighing, next) == soil_at(horizons, weighing, depth) {
      density_has_a_source(side, horizons, weighing, next)
      prove every source in horizons {
        if is_source(side, source, horizons, weighing, next) {
          is_source(side, source, horizons, weighing, depth)
        }
      }
    }
  }
}

spec fn lies_on(side: Side, horizon: Horizon, other: Horizon) -> Bool {
  if side is :above {
    other.depths.bottom <= horizon.depths.top
  } else {
    horizon.depths.bottom <= other.depths.top
  }
}

spec fn is_order_from(side: Side, horizons: [Horizon], order: [Size]) -> Bool {
  order.size == horizons.size
    and every position in order { position < horizons.size }
    and every position in 0..horizons.size { order.has(position) }
    and every b in 0..order.size {
      every a in 0..b {
        order[a] != order[b] and lies_on(side, horizons[order[b]], horizons[order[a]])
      }
    }
}

proof fn reversed_order(horizons: [Horizon], order: [Size]) {
  require is_order_from(:above, horizons, order)
  claim is_order_from(:below, horizons, order.reversed())
}

spec fn wanted_beside(
  side: Side,
  horizons: [Horizon],
  weighing: Weighing,
  horizon: Horizon,
) -> Number? {
  if horizon.measurements.has(weighing.density) { return none }
  density_beside(side, horizons, weighing, horizon.depths.top.units)
}

proof fn wanted_from_neighbor(
  side: Side,
  horizons: [Horizon],
  order: [Size],
  weighing: Weighing,
  step: Int,
) {
  require are_apart(horizons), is_order_from(side, horizons, order), 0 <= step < order.size

  spec horizon = horizons[order[step]]
  spec neighbor = horizons[order[max(0, step - 1)]]
  claim wanted_beside(side, horizons, weighing, horizon)
    == if horizon.measurements.has(weighing.density)
        or not touches(side, horizon, neighbor)
        or is_rock(horizon, weighing)
        or is_rock(neighbor, weighing) {
          none
        } else if neighbor.measurements == horizon.measurements {
          wanted_beside(side, horizons, weighing, neighbor)
        } else {
          neighbor.measurements.get(weighing.density)
        }

  edge = if side is :above { horizon.depths.top.units } else { horizon.depths.bottom.units - 1 }
  next = next_slice(side, edge)
  is_the_same_throughout(side, horizons, weighing, horizon, edge)
  if touches(side, horizon, neighbor) {
    is_found_at(horizons, neighbor, next)

    // What was found for the neighbor's top slice also holds for the slice that touches.
    is_the_same_throughout(side, horizons, weighing, neighbor, next)
  } else {
    prove every at in 0..horizons.size { not holds(horizons[at], next) } by { prove order.has(at) }
  }
}

// Whether the two have the same measurements at every depth, outside their rock.
pub spec fn have_same_soil(a: [Horizon], b: [Horizon], weighing: Weighing?) -> Bool {
  every depth: Int {
    every name: Text {
      soil_at(a, weighing, depth)?.get(name) == soil_at(b, weighing, depth)?.get(name)
    }
  }
}

// It needs some measurement, since `have_same_soil` can't tell a horizon that has none from a gap.
pub proof fn same_soil_has_same_density_beside(
  side: Side,
  a: [Horizon],
  b: [Horizon],
  weighing: Weighing,
  depth: Int,
  property: Str,
) {
  require have_same_soil(a, b, weighing), soil_at(a, weighing, depth)?.get(property) is not none
  claim density_beside(side, a, weighing, depth) == density_beside(side, b, weighing, depth)
  decreases if side is :above { deepest + depth } else { deepest - depth }

  next = next_slice(side, depth)
  prove every name: Text {
    soil_at(a, weighing, depth)?.get(name) == soil_at(b, weighing, depth)?.get(name)
  }

  prove every name: Text {
    soil_at(a, weighing, next)?.get(name) == soil_at(b, weighing, next)?.get(name)
  }

  prove soil_at(a, weighing, depth) == soil_at(b, weighing, depth)
  if soil_at(a, weighing, next)?.get(property) is not none {
    prove soil_at(a, weighing, next) == soil_at(b, weighing, next)
    same_soil_has_same_density_beside(side, a, b, weighing, next, property)
    prove (soil_at(a, weighing, next) == soil_at(a, weighing, depth))
      == (soil_at(b, weighing, next) == soil_at(b, weighing, depth))
    prove soil_at(a, weighing, next)?.get(weighing.density)
      == soil_at(b, weighing, next)?.get(weighing.density)
  } else {
    prove soil_at(a, weighing, next)?.get(weighing.density)
      == soil_at(b, weighing, next)?.get(weighing.density)
    prove soil_at(b, weighing, next)?.get(property) is none
    prove density_beside(side, a, weighing, depth)
      == soil_at(a, weighing, next)?.get(weighing.density)
    prove density_beside(side, b, weighing, depth)
      == soil_at(b, weighing, next)?.get(weighing.density)
  }
}
