// A pit's results depend on just what its rows put at each depth. Nothing here is compiled.
part of pit_rows

spec fn is_within(depth: Int, layer: Interval?) -> Bool {
  layer is some(own) and own.top.units <= depth < own.bottom.units
}

spec fn row_holds(row: [Text], depth: Int, format: RowFormat) -> Bool {
  is_within(depth, depths_of(row, format)) or is_within(depth, deep_rock_in(row, format))
}

spec fn row_has_rock(row: [Text], depth: Int, format: RowFormat) -> Bool {
  row_holds(row, depth, format) and is_rock_row(row, format)
}

spec fn row_has_soil(row: [Text], depth: Int, format: RowFormat) -> Bool {
  row_holds(row, depth, format) and not is_rock_row(row, format)
}

spec fn row_soil(row: [Text], depth: Int, property: Str, format: RowFormat) -> Number? {
  if not row_holds(row, depth, format) or is_rock_row(row, format) { return none }
  measurement_in(row, property, format)
}

spec fn have_same_ground(a: [Text], b: [Text], one: RowFormat, other: RowFormat) -> Bool {
  every depth: Int {
    row_has_rock(a, depth, one) == row_has_rock(b, depth, other)
      and row_has_soil(a, depth, one) == row_has_soil(b, depth, other)
      and every name: Text {
        row_soil(a, depth, name, one) == row_soil(b, depth, name, other)
      }
  }
}

spec fn rows_have_rock(rows: [List<Text>], depth: Int, format: RowFormat) -> Bool {
  any row in rows { row_has_rock(row, depth, format) }
}

spec fn rows_have_soil(rows: [List<Text>], depth: Int, format: RowFormat) -> Bool {
  any row in rows { row_has_soil(row, depth, format) }
}

// Whether `after` has each measurement of this name that `before` has in soil at this depth.
spec fn keeps_soil(
  before: [List<Text>],
  after: [List<Text>],
  depth: Int,
  name: Str,
  one: RowFormat,
  other: RowFormat,
) -> Bool {
  every row in before {
    value = row_soil(row, depth, name, one)
    value is none or any own in after { row_soil(own, depth, name, other) == value }
  }
}

proof fn rows_give_slice(pit: Pit, rows: [List<Text>], depth: Int, format: RowFormat) {
  require is_pit_of(pit, rows, format)

  spec found = filling.horizon_at(pit.horizons, depth)
  claim every row in rows {
    if row_holds(row, depth, format) {
      found is some(horizon) and are_values_of(horizon.measurements, row, format)
    }
  }

  claim if found is not none {
    any row in rows { row_holds(row, depth, format) }
  }

  thick = rows.filter(row => depths_of(row, format) is not none)
  deep = rows.filter(row => deep_rock_in(row, format) is not none)
  prove every row in rows {
    if row_holds(row, depth, format) {
      found is some(horizon) and are_values_of(horizon.measurements, row, format)
    }
  } by {
    if depths_of(row, format) is not none {
      if thick.find(row) is some(at) {
        prove is_horizon_of(pit.horizons[..thick.size][at], row, format)
      }
    }
  }

  if pit.horizons.find_where(horizon => filling.holds(horizon, depth)) is some(at) {
    if at >= thick.size {
      row = deep[at - thick.size]
      prove is_deep_rock_of(pit.horizons[thick.size..][at - thick.size], row, format)
    }
  }
}

proof fn rows_give_ground(pit: Pit, rows: [List<Text>], depth: Int, format: RowFormat) {
  require is_pit_of(pit, rows, format)
  claim laws.is_rock_at(pit, depth) == rows_have_rock(rows, depth, format)
  claim is_soil_at(pit.horizons, pit.weighing, depth) == rows_have_soil(rows, depth, format)

  rows_give_slice(pit, rows, depth, format)
}

proof fn rows_give_soil(
  pit: Pit,
  rows: [List<Text>],
  depth: Int,
  property: Str,
  format: RowFormat,
) {
  require is_pit_of(pit, rows, format)

  spec found = filling.soil_at(pit.horizons, pit.weighing, depth)?.get(property)
  claim every row in rows {
    row_soil(row, depth, property, format) is none
      or row_soil(row, depth, property, format) == found
  }

  claim found is none or any row in rows { row_soil(row, depth, property, format) == found }

  rows_give_slice(pit, rows, depth, format)
}

proof fn no_soil_is_below_a_bottomless_row(
  pit: Pit,
  rows: [List<Text>],
  at: Int,
  top: Depth,
  format: RowFormat,
) {
  require is_pit_of(pit, rows, format), are_apart(rows, format)
  require 0 <= at < rows.size and bottomless_top(rows[at], format) == top
  claim every depth: Int {
    depth < top.units or not is_soil_at(pit.horizons, pit.weighing, depth)
  } by {
    rows_give_ground(pit, rows, depth, format)
  }
}

// `a` is the pit of `before`, read by `one`, and `b` is that of `after`, read by `other`.
proof fn same_ground_gives_same_results(
  before: [List<Text>],
  after: [List<Text>],
  one: RowFormat,
  other: RowFormat,
  a: Pit,
  b: Pit,
  interval: Interval,
  property: Str,
) {
  require is_pit_of(a, before, one), is_pit_of(b, after, other)
  require identical(one.weighing, other.weighing)
  require every depth: Int {
    every name: Text {
      if depends_on(property, one.weighing, name) {
        keeps_soil(before, after, depth, name, one, other)
          and keeps_soil(after, before, depth, name, other, one)
      }
    }
  }

  require every depth: Int {
    rows_have_soil(before, depth, one) == rows_have_soil(after, depth, other)
      or is_below_densities(a.horizons, a.weighing, depth)
  }

  spec have_same_rock = every depth: Int {
    rows_have_rock(before, depth, one) == rows_have_rock(after, depth, other)
  }

  claim average(a, interval, property) == average(b, interval, property)
  claim if have_same_rock { stock(a, interval, property) == stock(b, interval, property) }

  prove every depth: Int {
    every name: Text {
      if depends_on(property, a.weighing, name) {
        soil_at(a.horizons, a.weighing, depth)?.get(name)
          == soil_at(b.horizons, a.weighing, depth)?.get(name)
      }
    }
  } by {
    rows_give_soil(a, before, depth, name, one)
    rows_give_soil(b, after, depth, name, other)
  }

  prove every depth: Int {
    (not have_same_rock or is_rock_at(a, depth) == is_rock_at(b, depth))
      and (is_soil_at(a.horizons, a.weighing, depth) == is_soil_at(b.horizons, a.weighing, depth)
        or is_below_densities(a.horizons, a.weighing, depth))
  } by {
    rows_give_ground(a, before, depth, one)
    rows_give_ground(b, after, depth, other)
  }

  laws.same_soil_gives_same_results(a, b, interval, property)
}
