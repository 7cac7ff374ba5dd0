// The terms that the claims of pit_rows are written in. Nothing here is compiled.
part of pit_rows

// Whether no row has a fault of its own, and no two overlap.
pub spec fn make_a_pit(rows: [List<Text>], format: RowFormat) -> Bool {
  are_apart(rows, format) and every row in rows { is_faultless(row, format) }
}

spec fn are_apart(rows: [List<Text>], format: RowFormat) -> Bool {
  every j in 0..rows.size {
    every i in 0..j { not do_overlap(rows[i], rows[j], format) }
  }
}

spec fn do_overlap(a: [Text], b: [Text], format: RowFormat) -> Bool {
  if bottomless_top(a, format) is some(top) { return reaches_below(b, top, format) }
  if bottomless_top(b, format) is some(top) { return reaches_below(a, top, format) }
  depths_of(a, format) is some(x)
    and depths_of(b, format) is some(y)
    and max(x.top, y.top) < min(x.bottom, y.bottom)
}

spec fn reaches_below(row: [Text], depth: Depth, format: RowFormat) -> Bool {
  bottomless_top(row, format) is not none
    or (depths_of(row, format) is some(own) and own.bottom > depth)
}

// Whether the row is a marker, a sliver, or a horizon whose cells can be read and are in range.
spec fn is_faultless(row: [Text], format: RowFormat) -> Bool {
  opaque
  if is_marker_row(row, format) or is_sliver(row, format) { return true }
  depths_of(row, format) is not none and has_good_cells(row, format)
}

spec fn has_good_cells(row: [Text], format: RowFormat) -> Bool {
  is_rock_row(row, format)
    or (has_readable_cells(row, format)
      and are_in_range(density_in(row, format), stones_in(row, format))
      and has_possible_contents(row, format))
}

spec fn has_possible_contents(row: [Text], format: RowFormat) -> Bool {
  weighing = format.weighing else return true
  every property, unit in weighing.stocks { fits_unit(measurement_in(row, property, format), unit) }
}

spec fn is_rock_row(row: [Text], format: RowFormat) -> Bool {
  is_all_stones(stones_in(row, format))
}

spec fn density_in(row: [Text], format: RowFormat) -> Number? {
  measurement_in(row, (try format.weighing).density, format)
}

spec fn stones_in(row: [Text], format: RowFormat) -> Number? {
  measurement_in(row, try (try format.weighing).stones, format)
}

spec fn has_readable_cells(row: [Text], format: RowFormat) -> Bool {
  every _, at in format.columns.properties {
    spells_empty_na_or_code(cell_at(row, at), format.codes)
      or Number.read(cell_at(row, at)) is not none
  }
}

// Whether the row just marks a depth, as one for bedrock or for an absent layer does. It has no
// bottom or no thickness, and is rock or has no measurement.
spec fn is_marker_row(row: [Text], format: RowFormat) -> Bool {
  (is_flat(row, format) or bottomless_top(row, format) is not none)
    and (is_rock_row(row, format) or is_all_missing(row, format))
}

spec fn is_flat(row: [Text], format: RowFormat) -> Bool {
  top_of(row, format) is some(top)
    and bottom_of(row, format) is some(bottom)
    and top.number.exact() == bottom.number.exact()
}

spec fn is_all_missing(row: [Text], format: RowFormat) -> Bool {
  every _, at in format.columns.properties {
    spells_empty_na_or_code(cell_at(row, at), format.codes)
  }
}

// Whether the row's top is above its bottom as written, but not once they're rounded.
spec fn is_sliver(row: [Text], format: RowFormat) -> Bool {
  top_of(row, format) is some(top)
    and bottom_of(row, format) is some(bottom)
    and top.number.exact() < bottom.number.exact()
    and top.rounded == bottom.rounded
}

pub spec fn is_pit_of(pit: Pit, rows: [List<Text>], format: RowFormat) -> Bool {
  thick = rows.filter(row => depths_of(row, format) is not none).size
  identical(pit.weighing, format.weighing)
    and thick <= pit.horizons.size
    and are_horizons_of(pit.horizons[..thick], rows, format)
    and are_deep_rock_of(pit.horizons[thick..], rows, format)
}

// Whether there's a horizon for each row that has a thickness, in their order, and no other.
spec fn are_horizons_of(horizons: [Horizon], rows: [List<Text>], format: RowFormat) -> Bool {
  thick = rows.filter(row => depths_of(row, format) is not none)
  horizons.size == thick.size
    and every at, row in thick { is_horizon_of(horizons[at], row, format) }
}

// Whether there's a horizon for each row of rock that has no bottom, and no other.
spec fn are_deep_rock_of(horizons: [Horizon], rows: [List<Text>], format: RowFormat) -> Bool {
  deep = rows.filter(row => deep_rock_in(row, format) is not none)
  horizons.size == deep.size
    and every at, row in deep { is_deep_rock_of(horizons[at], row, format) }
}

spec fn are_bottomless_in(found: [Bottomless], rows: [List<Text>], format: RowFormat) -> Bool {
  own = rows.filter(row => bottomless_top(row, format) is not none)
  found.size == own.size and every at, row in own { is_bottomless_of(found[at], row, format) }
}

spec fn is_layer_of(layer: Layer, row: [Text], format: RowFormat) -> Bool {
  match layer {
    :horizon(horizon) => is_horizon_of(horizon, row, format)
    :bottomless(own) => is_bottomless_of(own, row, format)
    :nothing => depths_of(row, format) is none and bottomless_top(row, format) is none
  }
}

// Whether the horizon has the row's depths and measurements, and no others.
spec fn is_horizon_of(horizon: Horizon, row: [Text], format: RowFormat) -> Bool {
  depths_of(row, format) == horizon.depths and are_values_of(horizon.measurements, row, format)
}

spec fn is_bottomless_of(own: Bottomless, row: [Text], format: RowFormat) -> Bool {
  bottomless_top(row, format) == own.top
    and (own.rock is not none) == is_rock_row(row, format)
    and if own.rock is some(measurements) { are_values_of(measurements, row, format) }
}

spec fn is_deep_rock_of(horizon: Horizon, row: [Text], format: RowFormat) -> Bool {
  deep_rock_in(row, format) == horizon.depths and are_values_of(horizon.measurements, row, format)
}

spec fn are_values_of(measurements: Map<Text, Number>, row: [Text], format: RowFormat) -> Bool {
  every property: Text {
    measurements.get(property) == measurement_in(row, property, format)
  }
}

spec fn measurement_in(row: [Text], property: Str, format: RowFormat) -> Number? {
  cell = cell_at(row, try format.columns.properties.get(property))
  if spells_empty_na_or_code(cell, format.codes) { none } else { Number.read(cell) }
}

spec fn depths_of(row: [Text], format: RowFormat) -> Interval? {
  top = (try top_of(row, format)).rounded
  bottom = (try bottom_of(row, format)).rounded
  if top < bottom { Interval { top, bottom } } else { none }
}

// The depths that a row of rock with no bottom fills. No interval reaches below them.
spec fn deep_rock_in(row: [Text], format: RowFormat) -> Interval? {
  top = try bottomless_top(row, format)
  if is_rock_row(row, format) and top < max_depth {
    Interval { top, bottom: max_depth }
  } else {
    none
  }
}

spec fn bottomless_top(row: [Text], format: RowFormat) -> Depth? {
  if spells_empty_na_or_depth_code(cell_at(row, format.columns.bottom), format.codes) {
    top_of(row, format)?.rounded
  } else {
    none
  }
}

spec fn top_of(row: [Text], format: RowFormat) -> WrittenDepth? {
  depth_from(cell_at(row, format.columns.top), format.codes)
}

spec fn bottom_of(row: [Text], format: RowFormat) -> WrittenDepth? {
  depth_from(cell_at(row, format.columns.bottom), format.codes)
}

pub spec fn depth_from(cell: Str, codes: [Code]) -> WrittenDepth? {
  if spells_empty_na_or_depth_code(cell, codes) { none } else { WrittenDepth.read(cell) }
}

// The test of its size is only there for the prover.
spec fn cell_at(row: [Text], at: Int) -> Str {
  if row.get(at) is some(cell) and cell.size <= Size.max_items() { cell } else { "" }
}
