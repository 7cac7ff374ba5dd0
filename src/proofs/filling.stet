// Lemmas about the slices beside a horizon. Nothing here is compiled.
part of filling

pub proof fn is_found_at(horizons: [Horizon], horizon: Horizon, depth: Int) {
  require are_apart(horizons), holds(horizon, depth)
  require any own in horizons { identical(own, horizon) }
  claim identical(horizon_at(horizons, depth), horizon)
}

// Every slice of a horizon has the same density beside it.
pub proof fn is_the_same_throughout(
  side: Side,
  horizons: [Horizon],
  weighing: Weighing,
  horizon: Horizon,
  depth: Int,
) {
  require are_apart(horizons), holds(horizon, depth)
  require any own in horizons { identical(own, horizon) }
  claim density_beside(side, horizons, weighing, depth)
    == density_beside(side, horizons, weighing, horizon.depths.top.units)
  decreases depth - horizon.depths.top.units

  if depth > horizon.depths.top.units {
    is_the_same_throughout(side, horizons, weighing, horizon, depth - 1)
  }
}

pub proof fn density_has_a_source(side: Side, horizons: [Horizon], weighing: Weighing, depth: Int) {
  require are_apart(horizons)
  claim if lacks_density(horizons, weighing, depth)
      and density_beside(side, horizons, weighing, depth) is some(density) {
    any source in horizons {
      source.measurements.get(weighing.density) == density
        and is_source(side, source, horizons, weighing, depth)
    }
  }

  decreases if side is :above { deepest + depth } else { deepest - depth }

  next = next_slice(side, depth)
  if lacks_density(horizons, weighing, depth) and lacks_density(horizons, weighing, next) {
    density_has_a_source(side, horizons, weighing, next)
  }
}

pub proof fn source_gives_its_density(
  side: Side,
  source: Horizon,
  horizons: [Horizon],
  weighing: Weighing,
  depth: Int,
) {
  require are_apart(horizons), any own in horizons { identical(own, source) }
  require is_source(side, source, horizons, weighing, depth)
  require source.measurements.has(weighing.density)
  claim density_beside(side, horizons, weighing, depth) == source.measurements.get(weighing.density)
  decreases if side is :above { deepest + depth } else { deepest - depth }

  next = next_slice(side, depth)
  if not holds(source, next) {
    source_gives_its_density(side, source, horizons, weighing, next)
  }
}

spec fn lies_on(side: Side, horizon: Horizon, other: Horizon) -> Bool {
  if side is :above {
    other.depths.bottom <= horizon.depths.top
  } else {
    horizon.depths.bottom <= other.depths.top
  }
}

spec fn is_order_from(side: Side, horizons: [Horizon], order: [Size]) -> Bool {
  order.size == horizons.size
    and every position in order { position < horizons.size }
    and every position in 0..horizons.size { order.has(position) }
    and every b in 0..order.size {
      every a in 0..b {
        order[a] != order[b] and lies_on(side, horizons[order[b]], horizons[order[a]])
      }
    }
}

proof fn reversed_order(horizons: [Horizon], order: [Size]) {
  require is_order_from(:above, horizons, order)
  claim is_order_from(:below, horizons, order.reversed())
}

spec fn wanted_beside(
  side: Side,
  horizons: [Horizon],
  weighing: Weighing,
  horizon: Horizon,
) -> Number? {
  if horizon.measurements.has(weighing.density) { return none }
  density_beside(side, horizons, weighing, horizon.depths.top.units)
}

proof fn wanted_from_neighbor(
  side: Side,
  horizons: [Horizon],
  order: [Size],
  weighing: Weighing,
  step: Int,
) {
  require are_apart(horizons), is_order_from(side, horizons, order), 0 <= step < order.size

  spec horizon = horizons[order[step]]
  spec neighbor = horizons[order[max(0, step - 1)]]
  claim wanted_beside(side, horizons, weighing, horizon)
    == if horizon.measurements.has(weighing.density)
        or not touches(side, horizon, neighbor)
        or is_rock(horizon, weighing)
        or is_rock(neighbor, weighing) {
          none
        } else {
          neighbor.measurements.get(weighing.density)
            else wanted_beside(side, horizons, weighing, neighbor)
        }

  edge = if side is :above { horizon.depths.top.units } else { horizon.depths.bottom.units - 1 }
  next = next_slice(side, edge)
  is_the_same_throughout(side, horizons, weighing, horizon, edge)
  if touches(side, horizon, neighbor) {
    is_found_at(horizons, neighbor, next)

    // What was found for the neighbor's top slice also holds for the slice that touches.
    is_the_same_throughout(side, horizons, weighing, neighbor, next)
  } else {
    prove every at in 0..horizons.size { not holds(horizons[at], next) } by { prove order.has(at) }
  }
}

// Whether a property's results are worked out from the measurements of this name.
pub spec fn depends_on(property: Str, weighing: Weighing?, name: Str) -> Bool {
  name == property or (weighing is some(own) and (name == own.density or own.stones == name))
}

// Whether the two agree at every depth, outside their rock, on all that a property depends on. A
// gap ends a run and a horizon with no measurements doesn't, but that only matters above a density.
pub spec fn have_same_soil(a: [Horizon], b: [Horizon], weighing: Weighing?, property: Str) -> Bool {
  every depth: Int {
    every name: Text {
      if depends_on(property, weighing, name) {
        soil_at(a, weighing, depth)?.get(name) == soil_at(b, weighing, depth)?.get(name)
      }
    }
  }
    and every depth: Int {
      is_soil_at(a, weighing, depth) == is_soil_at(b, weighing, depth)
        or is_below_densities(a, weighing, depth)
    }
}

pub spec fn is_soil_at(horizons: [Horizon], weighing: Weighing?, depth: Int) -> Bool {
  soil_at(horizons, weighing, depth) is not none
}

pub spec fn is_below_densities(horizons: [Horizon], weighing: Weighing?, depth: Int) -> Bool {
  every deeper: Int {
    if deeper >= depth and weighing is some(own) {
      soil_at(horizons, weighing, deeper)?.get(own.density) is none
    }
  }
}

pub proof fn same_soil_has_same_fill(
  a: [Horizon],
  b: [Horizon],
  weighing: Weighing,
  property: Str,
  depth: Int,
) {
  require have_same_soil(a, b, weighing, property)
  claim fill_at(a, weighing, depth) == fill_at(b, weighing, depth)

  if is_below_densities(a, weighing, depth) {
    no_density_is_met(a, weighing, depth)
    no_density_is_met(b, weighing, depth)  // So neither is filled here.
  } else {
    same_soil_has_same_density_beside(:above, a, b, weighing, property, depth)
    same_soil_has_same_density_beside(:below, a, b, weighing, property, depth)
  }
}

proof fn no_density_is_met(horizons: [Horizon], weighing: Weighing, depth: Int) {
  require is_below_densities(horizons, weighing, depth)
  claim density_beside(:below, horizons, weighing, depth) is none
  decreases deepest - depth

  if is_soil_at(horizons, weighing, depth) { no_density_is_met(horizons, weighing, depth + 1) }
}

proof fn same_soil_has_same_density_beside(
  side: Side,
  a: [Horizon],
  b: [Horizon],
  weighing: Weighing,
  property: Str,
  depth: Int,
) {
  require have_same_soil(a, b, weighing, property), not is_below_densities(a, weighing, depth)
  claim density_beside(side, a, weighing, depth) == density_beside(side, b, weighing, depth)
  decreases if side is :above { deepest + depth } else { deepest - depth }

  if lacks_density(a, weighing, depth) {
    same_soil_has_same_density_beside(side, a, b, weighing, property, next_slice(side, depth))
  }
}
