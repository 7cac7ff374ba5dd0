// Lemmas about a pit's rows, and the layers that they become. Nothing here is compiled.
part of pit_file

proof fn layers_overlap_as_rows_do(
  horizons: [Horizon],
  bottomless: [Bottomless],
  rows: [List<Text>],
  columns: Columns,
  codes: [Code],
) {
  require are_horizons_of(horizons, rows, columns, codes)
  require are_bottomless_in(bottomless, rows, columns, codes)
  claim are_apart(rows, columns, codes)
    == (pits.are_apart(horizons) and bedrock.are_clear(bottomless, horizons))
  decreases rows.size

  if rows.last() is some(last) {
    others = rows[..rows.size - 1]
    earlier = horizons[..horizons.size - Int(depths_of(last, columns, codes) is not none)]
    earlier_bottomless =
      bottomless[..bottomless.size - Int(bottomless_top(last, columns, codes) is not none)]
    prove rows == others + [last]
    layers_overlap_as_rows_do(earlier, earlier_bottomless, others, columns, codes)
    prove are_apart(rows, columns, codes)
      == (are_apart(others, columns, codes)
        and every row in others { not do_overlap(row, last, columns, codes) })
    prove every row in others {
      if depths_of(row, columns, codes) is some(own) {
        any horizon in earlier { horizon.depths == own }
      }
    }

    prove every horizon in earlier {
      any row in others { depths_of(row, columns, codes) == horizon.depths }
    }

    prove every row in others {
      if bottomless_top(row, columns, codes) is some(top) {
        any own in earlier_bottomless { own.top == top }
      }
    }

    prove every own in earlier_bottomless {
      any row in others { bottomless_top(row, columns, codes) == own.top }
    }

    if bottomless_top(last, columns, codes) is some(top) {
      prove depths_of(last, columns, codes) is none
      prove identical(earlier, horizons)
      prove bottomless.size == earlier_bottomless.size + 1
        and bottomless[bottomless.size - 1].top == top
      prove if earlier_bottomless.size > 0 {
        any row in others {
          bottomless_top(row, columns, codes) == earlier_bottomless[0].top
        }
      }

      prove (every row in others { not do_overlap(row, last, columns, codes) })
        == bedrock.are_clear(bottomless, horizons)
    } else if depths_of(last, columns, codes) is some(own) {
      prove identical(earlier_bottomless, bottomless)
      prove horizons.size == earlier.size + 1 and horizons[horizons.size - 1].depths == own
      prove (every row in others { not do_overlap(row, last, columns, codes) })
        == (every row in bottomless { own.bottom <= row.top }
          and every horizon in earlier { not horizon.depths.overlaps(own) })
      prove bedrock.are_clear(bottomless, horizons)
        == (bedrock.are_clear(bottomless, earlier)
          and every row in bottomless { own.bottom <= row.top })
    } else {
      prove identical(earlier, horizons) and identical(earlier_bottomless, bottomless)
    }
  }
}

proof fn same_depths_overlap_alike(
  a: [List<Text>],
  a_columns: Columns,
  a_codes: [Code],
  b: [List<Text>],
  b_columns: Columns,
  b_codes: [Code],
) {
  require a.size == b.size
  require every at, row in a {
    depths_of(row, a_columns, a_codes) == depths_of(b[at], b_columns, b_codes)
      and bottomless_top(row, a_columns, a_codes) == bottomless_top(b[at], b_columns, b_codes)
  }

  claim are_apart(a, a_columns, a_codes) == are_apart(b, b_columns, b_codes)
}

spec fn is_within(depth: Int, layer: Interval?) -> Bool {
  layer is some(own) and own.top.units <= depth < own.bottom.units
}

spec fn row_holds(row: [Text], depth: Int, columns: Columns, codes: [Code]) -> Bool {
  is_within(depth, depths_of(row, columns, codes))
    or is_within(depth, deep_rock_in(row, columns, codes))
}

spec fn row_has_rock(row: [Text], depth: Int, columns: Columns, codes: [Code]) -> Bool {
  row_holds(row, depth, columns, codes) and is_rock_row(row, columns, codes)
}

spec fn row_has_soil(row: [Text], depth: Int, columns: Columns, codes: [Code]) -> Bool {
  row_holds(row, depth, columns, codes) and not is_rock_row(row, columns, codes)
}

spec fn row_soil(
  row: [Text],
  depth: Int,
  property: Str,
  columns: Columns,
  codes: [Code],
) -> Number? {
  if not row_holds(row, depth, columns, codes) or is_rock_row(row, columns, codes) { return none }
  measurement_in(row, property, columns, codes)
}

spec fn have_same_ground(a: Pit, b: Pit, depth: Int) -> Bool {
  is_rock_at(a, depth) == is_rock_at(b, depth)
    and is_soil_at(a.horizons, a.weighing, depth) == is_soil_at(b.horizons, a.weighing, depth)
}

proof fn rows_give_slice(
  pit: Pit,
  rows: [List<Text>],
  depth: Int,
  columns: Columns,
  codes: [Code],
) {
  require is_pit_of(pit, rows, columns, codes)

  spec found = filling.horizon_at(pit.horizons, depth)
  claim every row in rows {
    if row_holds(row, depth, columns, codes) {
      found is some(horizon) and has_values_of(horizon, row, columns, codes)
    }
  }

  claim if found is not none {
    any row in rows { row_holds(row, depth, columns, codes) }
  }

  thick = rows.filter(row => depths_of(row, columns, codes) is not none)
  deep = rows.filter(row => deep_rock_in(row, columns, codes) is not none)
  prove every row in rows {
    if row_holds(row, depth, columns, codes) {
      found is some(horizon) and has_values_of(horizon, row, columns, codes)
    }
  } by {
    if depths_of(row, columns, codes) is not none {
      if thick.find(row) is some(at) {
        prove is_horizon_of(pit.horizons[..thick.size][at], row, columns, codes)
      }
    }
  }

  if pit.horizons.find_where(horizon => filling.holds(horizon, depth)) is some(at) {
    if at >= thick.size {
      row = deep[at - thick.size]
      prove is_deep_rock_of(pit.horizons[thick.size..][at - thick.size], row, columns, codes)
    }
  }
}

proof fn rows_give_ground(
  pit: Pit,
  rows: [List<Text>],
  depth: Int,
  columns: Columns,
  codes: [Code],
) {
  require is_pit_of(pit, rows, columns, codes)
  claim laws.is_rock_at(pit, depth) == any row in rows { row_has_rock(row, depth, columns, codes) }
  claim is_soil_at(pit.horizons, pit.weighing, depth)
    == any row in rows { row_has_soil(row, depth, columns, codes) }

  rows_give_slice(pit, rows, depth, columns, codes)
}

proof fn rows_give_soil(
  pit: Pit,
  rows: [List<Text>],
  depth: Int,
  property: Str,
  columns: Columns,
  codes: [Code],
) {
  require is_pit_of(pit, rows, columns, codes)

  spec found = filling.soil_at(pit.horizons, pit.weighing, depth)?.get(property)
  claim every row in rows {
    row_soil(row, depth, property, columns, codes) is none
      or row_soil(row, depth, property, columns, codes) == found
  }

  claim found is none or any row in rows { row_soil(row, depth, property, columns, codes) == found }

  rows_give_slice(pit, rows, depth, columns, codes)
}

proof fn no_soil_is_below_bedrock(
  pit: Pit,
  rows: [List<Text>],
  at: Int,
  top: Depth,
  columns: Columns,
  codes: [Code],
) {
  require is_pit_of(pit, rows, columns, codes), are_apart(rows, columns, codes)
  require 0 <= at < rows.size and bottomless_top(rows[at], columns, codes) == top
  claim every depth: Int {
    depth < top.units or not is_soil_at(pit.horizons, pit.weighing, depth)
  } by {
    rows_give_ground(pit, rows, depth, columns, codes)
  }
}

proof fn emptied_row_is_the_same(before: [Text], after: [Text], columns: Columns, codes: [Code]) {
  require is_emptied(before, after, columns, codes)
  claim is_readable(before, columns, codes) == is_readable(after, columns, [])
  claim every depth: Int {
    row_has_rock(before, depth, columns, codes) == row_has_rock(after, depth, columns, [])
      and row_has_soil(before, depth, columns, codes) == row_has_soil(after, depth, columns, [])
  }

  claim every depth: Int {
    every name: Text {
      row_soil(before, depth, name, columns, codes) == row_soil(after, depth, name, columns, [])
    }
  }

  prove every name: Text {
    measurement_in(before, name, columns, codes) == measurement_in(after, name, columns, [])
  }

  prove stones_in(before, columns, codes) == stones_in(after, columns, [])
  prove has_readable_cells(before, columns, codes) == has_readable_cells(after, columns, [])
  prove has_possible_contents(before, columns, codes) == has_possible_contents(after, columns, [])
  prove is_all_missing(before, columns, codes) == is_all_missing(after, columns, [])
}

proof fn halves_have_same_values(
  whole: [Text],
  upper: [Text],
  lower: [Text],
  columns: Columns,
  codes: [Code],
) {
  require are_halves(whole, upper, lower, columns, codes)
  claim every property: Text {
    measurement_in(upper, property, columns, codes)
        == measurement_in(whole, property, columns, codes)
      and measurement_in(lower, property, columns, codes)
        == measurement_in(whole, property, columns, codes)
  }

  claim density_in(upper, columns, codes) == density_in(whole, columns, codes)
  claim density_in(lower, columns, codes) == density_in(whole, columns, codes)
  claim stones_in(upper, columns, codes) == stones_in(whole, columns, codes)
  claim stones_in(lower, columns, codes) == stones_in(whole, columns, codes)
}

proof fn halves_have_same_ground(
  whole: [Text],
  upper: [Text],
  lower: [Text],
  depth: Int,
  columns: Columns,
  codes: [Code],
) {
  require are_halves(whole, upper, lower, columns, codes), is_readable(whole, columns, codes)
  claim row_has_rock(whole, depth, columns, codes)
    == (row_has_rock(upper, depth, columns, codes) or row_has_rock(lower, depth, columns, codes))

  // Cutting a bedrock row that has no bottom makes a horizon of its upper half.
  claim (bottomless_top(whole, columns, codes) is some(top) and top.units <= depth)
    or row_has_soil(whole, depth, columns, codes)
      == (row_has_soil(upper, depth, columns, codes) or row_has_soil(lower, depth, columns, codes))

  halves_have_same_values(whole, upper, lower, columns, codes)
  if bottom_of(whole, columns, codes) is not none or is_rock_row(whole, columns, codes) {
    halves_fill_the_whole(whole, upper, lower, depth, columns, codes)
  }
}

proof fn halves_have_same_soil(
  whole: [Text],
  upper: [Text],
  lower: [Text],
  depth: Int,
  property: Str,
  columns: Columns,
  codes: [Code],
) {
  require are_halves(whole, upper, lower, columns, codes), is_readable(whole, columns, codes)
  claim row_soil(whole, depth, property, columns, codes)
    == (row_soil(upper, depth, property, columns, codes)
      else row_soil(lower, depth, property, columns, codes))

  halves_have_same_values(whole, upper, lower, columns, codes)

  // Any other row with no bottom has no measurement, and so neither do its halves.
  if bottom_of(whole, columns, codes) is not none or is_rock_row(whole, columns, codes) {
    halves_fill_the_whole(whole, upper, lower, depth, columns, codes)
  }
}

proof fn halves_fill_the_whole(
  whole: [Text],
  upper: [Text],
  lower: [Text],
  depth: Int,
  columns: Columns,
  codes: [Code],
) {
  require are_halves(whole, upper, lower, columns, codes)
  require bottom_of(whole, columns, codes) is not none
    or (bottomless_top(whole, columns, codes) is not none and is_rock_row(whole, columns, codes))
  claim row_holds(whole, depth, columns, codes)
    == (row_holds(upper, depth, columns, codes) or row_holds(lower, depth, columns, codes))

  prove if top_of(whole, columns, codes) is some(top)
      and bottom_of(upper, columns, codes) is some(cut) {
    top.rounded <= cut.rounded
      and if bottom_of(whole, columns, codes) is some(bottom) { cut.rounded <= bottom.rounded }
  }
}

proof fn halves_are_readable(
  whole: [Text],
  upper: [Text],
  lower: [Text],
  columns: Columns,
  codes: [Code],
) {
  require are_halves(whole, upper, lower, columns, codes)
  claim is_readable(whole, columns, codes)
    == (is_readable(upper, columns, codes) and is_readable(lower, columns, codes))

  halves_have_same_values(whole, upper, lower, columns, codes)
  prove has_readable_cells(upper, columns, codes) == has_readable_cells(whole, columns, codes)
  prove has_readable_cells(lower, columns, codes) == has_readable_cells(whole, columns, codes)
  prove has_possible_contents(upper, columns, codes) == has_possible_contents(whole, columns, codes)
  prove has_possible_contents(lower, columns, codes) == has_possible_contents(whole, columns, codes)
  prove is_all_missing(upper, columns, codes) == is_all_missing(whole, columns, codes)
  prove is_all_missing(lower, columns, codes) == is_all_missing(whole, columns, codes)
}

proof fn other_rows_stay_readable(
  before: [List<Text>],
  after: [List<Text>],
  at: Int,
  columns: Columns,
  codes: [Code],
) {
  require 0 <= at < before.size, after.size == before.size + 1
  require after == before[..at] + [after[at], after[at + 1]] + before[at + 1..]
  require is_readable(before[at], columns, codes)
    == (is_readable(after[at], columns, codes) and is_readable(after[at + 1], columns, codes))
  claim (every row in after { is_readable(row, columns, codes) })
    == every row in before { is_readable(row, columns, codes) }
}

proof fn halves_overlap(
  whole: [Text],
  upper: [Text],
  lower: [Text],
  other: [Text],
  columns: Columns,
  codes: [Code],
) {
  require are_halves(whole, upper, lower, columns, codes), is_readable(whole, columns, codes)
  claim not do_overlap(upper, lower, columns, codes)
  claim do_overlap(whole, other, columns, codes)
    == (do_overlap(upper, other, columns, codes) or do_overlap(lower, other, columns, codes))
  claim do_overlap(other, whole, columns, codes)
    == (do_overlap(other, upper, columns, codes) or do_overlap(other, lower, columns, codes))
}

proof fn filling_refuses_no_row(row: [Text], a: Columns, b: Columns, codes: [Code]) {
  require a.weighing is some(one) and b.weighing is some(other) and laws.weigh_alike(one, other)
  require a.top == b.top, a.bottom == b.bottom, a.properties == b.properties
  claim is_readable(row, a, codes) == is_readable(row, b, codes)

  prove every name, at in a.properties { b.properties.get(name) == at }
  prove every name, at in b.properties { a.properties.get(name) == at }
  prove stones_in(row, a, codes) == stones_in(row, b, codes)
  prove density_in(row, a, codes) == density_in(row, b, codes)
  prove has_readable_cells(row, a, codes) == has_readable_cells(row, b, codes)
  prove is_all_missing(row, a, codes) == is_all_missing(row, b, codes)
  prove has_possible_contents(row, a, codes) == has_possible_contents(row, b, codes)
  prove has_good_cells(row, a, codes) == has_good_cells(row, b, codes)
  prove is_bedrock(row, a, codes) == is_bedrock(row, b, codes)
  prove is_sliver(row, a, codes) == is_sliver(row, b, codes)
}
