// Estimates the density of a run of horizons that lack one, from the two that touch the run.
part proofs/filling

import ./depths { Depth, Distance, max_depth }
import ./numbers { Number }
import ./overlaps
import ./pits { Horizon, are_apart, can_all_be_weighed }
import ./weighing { Weighing, is_all_stones, stones_among }

// Returns each density that the weighing fills in, by its horizon's top.
internal fn filled_densities(horizons: [Horizon], weighing: Weighing) -> Map<Depth, Number> {
  proved require are_apart(horizons), can_all_be_weighed(horizons, weighing)
  claim are_filled(result, horizons, weighing)
  claim every _, density in result { density.exact() > 0 }

  var filled = Map<Depth, Number>()
  if not weighing.fill_density { return filled }

  order = overlaps.top_down(horizons.map(horizon => horizon.depths))
  prove is_order_from(:above, horizons, order)
  proof reversed_order(horizons, order)
  above = densities_beside(:above, horizons, order, weighing)
  below = densities_beside(:below, horizons, order.reversed(), weighing)
  for at, horizon in horizons {
    invariant every _, density in filled { density.exact() > 0 }
    invariant every top, _ in filled {
      any done in 0..at { horizons[done].depths.top == top }
    }

    invariant every done in 0..at { has_its_fill(horizons[done], filled, horizons, weighing) }

    proof is_found_at(horizons, horizon, horizon.depths.top.units)
    proof density_has_a_source(:above, horizons, weighing, horizon.depths.top.units)
    proof density_has_a_source(:below, horizons, weighing, horizon.depths.top.units)
    prove every done in 0..at { horizons[done].depths.top != horizon.depths.top }
    prove not filled.has(horizon.depths.top)
    if above[at] is some(upper) and below[at] is some(lower) {
      filled[horizon.depths.top] = upper.plus(lower).divided_by(2)
    }
  }

  filled
}

pub type Side = above | below

// For each horizon of soil that has no density, returns the measured one that touches its run on
// that side. `order` has the horizons' positions, starting from that side of the pit.
fn densities_beside(
  side: Side,
  horizons: [Horizon],
  order: [Size],
  weighing: Weighing,
) -> List<Number?> {
  proved require are_apart(horizons), is_order_from(side, horizons, order)
  claim result.size == horizons.size
  claim every at, horizon in horizons {
    result[at] == wanted_beside(side, horizons, weighing, horizon)
  }

  var found = List<Number?>.filled(horizons.size, none)
  proof if order.size > 0 { wanted_from_neighbor(side, horizons, order, weighing, 0) }
  for step in 1..order.size {
    invariant found.size == horizons.size
    invariant every later in step..order.size { found[order[later]] is none }
    invariant every done in 0..min(step, order.size) {
      found[order[done]] == wanted_beside(side, horizons, weighing, horizons[order[done]])
    }

    proof wanted_from_neighbor(side, horizons, order, weighing, step)
    horizon = horizons[order[step]]
    neighbor = horizons[order[step - 1]]
    if horizon.measurements.has(weighing.density) or not touches(side, horizon, neighbor) {
      continue
    }

    if weighing.is_rock(horizon.measurements) or weighing.is_rock(neighbor.measurements) {
      continue
    }

    found[order[step]] = neighbor.measurements.get(weighing.density) else found[order[step - 1]]
  }

  found
}

fn touches(side: Side, horizon: Horizon, neighbor: Horizon) -> Bool {
  match side {
    :above => neighbor.depths.bottom == horizon.depths.top
    :below => neighbor.depths.top == horizon.depths.bottom
  }
}

// The claims are written in these terms. They go through a pit by its thinnest slices, and not by
// its horizons, so they can't depend on where it's split. A slice is named by its top, in units of
// a Distance's last place.

pub spec fn holds(horizon: Horizon, depth: Int) -> Bool {
  horizon.depths.top.units <= depth < horizon.depths.bottom.units
}

pub spec fn horizon_at(horizons: [Horizon], depth: Int) -> Horizon? {
  horizons.first_where(horizon => holds(horizon, depth))
}

pub spec fn is_rock(horizon: Horizon, weighing: Weighing?) -> Bool {
  weighing is some(own) and is_all_stones(stones_among(horizon.measurements, own))
}

// Returns none in a gap and in rock.
pub spec fn soil_at(horizons: [Horizon], weighing: Weighing?, depth: Int) -> Map<Text, Number>? {
  claim if result is not none { -deepest <= depth < deepest }

  horizon = try horizon_at(horizons, depth)
  if is_rock(horizon, weighing) { none } else { horizon.measurements }
}

pub spec fn lacks_density(horizons: [Horizon], weighing: Weighing, depth: Int) -> Bool {
  soil_at(horizons, weighing, depth) is some(own) and not own.has(weighing.density)
}

const deepest = Distance(max_depth).units

pub spec fn next_slice(side: Side, depth: Int) -> Int {
  if side is :above { depth - 1 } else { depth + 1 }
}

// The first measured density that's met from a slice toward one side, going only through soil.
pub spec fn density_beside(
  side: Side,
  horizons: [Horizon],
  weighing: Weighing,
  depth: Int,
) -> Number? {
  decreases if side is :above { deepest + depth } else { deepest - depth }

  own = try soil_at(horizons, weighing, depth)
  own.get(weighing.density) else density_beside(side, horizons, weighing, next_slice(side, depth))
}

// The density that's filled into a slice, in units of a Number's last place.
pub spec fn fill_at(horizons: [Horizon], weighing: Weighing?, depth: Int) -> Int? {
  own = try weighing
  if not own.fill_density or not lacks_density(horizons, own, depth) { return none }
  upper = try density_beside(:above, horizons, own, depth)
  lower = try density_beside(:below, horizons, own, depth)
  (upper.exact() + lower.exact()) / 2
}

pub spec fn has_its_fill(
  horizon: Horizon,
  filled: Map<Depth, Number>,
  horizons: [Horizon],
  weighing: Weighing?,
) -> Bool {
  filled.get(horizon.depths.top)?.exact() == fill_at(horizons, weighing, horizon.depths.top.units)
}

pub spec fn are_filled(
  filled: Map<Depth, Number>,
  horizons: [Horizon],
  weighing: Weighing?,
) -> Bool {
  every horizon in horizons { has_its_fill(horizon, filled, horizons, weighing) }
    and every top, _ in filled {
      any horizon in horizons { horizon.depths.top == top }
    }
}

// Whether `source` is soil on that side of a slice, with only soil that lacks a density from the
// slice to it.
pub spec fn is_source(
  side: Side,
  source: Horizon,
  horizons: [Horizon],
  weighing: Weighing,
  depth: Int,
) -> Bool {
  top = if side is :above { source.depths.bottom.units } else { depth }
  bottom = if side is :above { depth + 1 } else { source.depths.top.units }
  top < bottom
    and not is_rock(source, weighing)
    and every slice in top..bottom { lacks_density(horizons, weighing, slice) }
}
