// Lemmas about a pit's rows, and the layers that they become. Nothing here is compiled.
part of pit_file

proof fn layers_overlap_as_rows_do(
  horizons: [Horizon],
  bottomless: [Bottomless],
  rows: [List<Text>],
  columns: Columns,
  codes: [Code],
) {
  require are_horizons_of(horizons, rows, columns, codes)
  require are_bottomless_in(bottomless, rows, columns)
  claim are_apart(rows, columns)
    == (pits.are_apart(horizons) and bedrock.are_clear(bottomless, horizons))
  decreases rows.size

  if rows.last() is some(last) {
    others = rows[..rows.size - 1]
    earlier = horizons[..horizons.size - Int(depths_of(last, columns) is not none)]
    earlier_bottomless =
      bottomless[..bottomless.size - Int(bottomless_top(last, columns) is not none)]
    prove rows == others + [last]
    layers_overlap_as_rows_do(earlier, earlier_bottomless, others, columns, codes)
    prove are_apart(rows, columns)
      == (are_apart(others, columns) and every row in others { not do_overlap(row, last, columns) })
    prove every row in others {
      if depths_of(row, columns) is some(own) {
        any horizon in earlier { horizon.depths == own }
      }
    }

    prove every horizon in earlier {
      any row in others { depths_of(row, columns) == horizon.depths }
    }

    prove every row in others {
      if bottomless_top(row, columns) is some(top) {
        any own in earlier_bottomless { own.top == top }
      }
    }

    prove every own in earlier_bottomless {
      any row in others { bottomless_top(row, columns) == own.top }
    }

    if bottomless_top(last, columns) is some(top) {
      prove depths_of(last, columns) is none
      prove identical(earlier, horizons)
      prove bottomless.size == earlier_bottomless.size + 1
        and bottomless[bottomless.size - 1].top == top
      prove if earlier_bottomless.size > 0 {
        any row in others { bottomless_top(row, columns) == earlier_bottomless[0].top }
      }

      prove (every row in others { not do_overlap(row, last, columns) })
        == bedrock.are_clear(bottomless, horizons)
    } else if depths_of(last, columns) is some(own) {
      prove identical(earlier_bottomless, bottomless)
      prove horizons.size == earlier.size + 1 and horizons[horizons.size - 1].depths == own
      prove (every row in others { not do_overlap(row, last, columns) })
        == (every row in bottomless { own.bottom <= row.top }
          and every horizon in earlier { not horizon.depths.overlaps(own) })
      prove bedrock.are_clear(bottomless, horizons)
        == (bedrock.are_clear(bottomless, earlier)
          and every row in bottomless { own.bottom <= row.top })
    } else {
      prove identical(earlier, horizons) and identical(earlier_bottomless, bottomless)
    }
  }
}

spec fn row_sample(row: [Text], property: Str, columns: Columns, codes: [Code]) -> Sample {
  value = measurement_in(row, property, columns, codes)
  weighing = columns.weighing else return by_thickness(value)
  by_mass(
    value,
    density_in(row, columns, codes),
    stones_in(row, columns, codes),
    weighing,
    property,
  )
}

spec fn thickness_inside(layer: Interval?, interval: Interval) -> Int {
  own = layer else return 0
  max(0, min(own.bottom.units, interval.bottom.units) - max(own.top.units, interval.top.units))
}

spec fn row_thickness(row: [Text], interval: Interval, columns: Columns, codes: [Code]) -> Int {
  thickness_inside(depths_of(row, columns), interval)
    + thickness_inside(deep_rock_in(row, columns, codes), interval)
}

spec fn row_amount(
  amount: Amount,
  row: [Text],
  interval: Interval,
  property: Str,
  columns: Columns,
  codes: [Code],
) -> Int {
  amount_in_layer(
    amount,
    row_sample(row, property, columns, codes),
    row_thickness(row, interval, columns, codes),
  )
}

spec fn amount_in_rows(
  amount: Amount,
  rows: [List<Text>],
  interval: Interval,
  property: Str,
  columns: Columns,
  codes: [Code],
) -> Int {
  rows.sum(row => row_amount(amount, row, interval, property, columns, codes))
}

proof fn rows_give_amounts(
  pit: Pit,
  rows: [List<Text>],
  interval: Interval,
  property: Str,
  columns: Columns,
  codes: [Code],
) {
  require is_pit_of(pit, rows, columns, codes)
  claim every amount: Amount {
    amount_in_pit(amount, pit, interval, property)
      == amount_in_rows(amount, rows, interval, property, columns, codes)
  } by {
    thick = rows.filter(row => depths_of(row, columns) is not none).size
    layers_give_amount(
      pit,
      amount,
      pit.horizons[..thick],
      pit.horizons[thick..],
      rows,
      interval,
      property,
      columns,
      codes,
    )
  }
}

proof fn layers_give_amount(
  pit: Pit,
  amount: Amount,
  horizons: [Horizon],
  deep_rock: [Horizon],
  rows: [List<Text>],
  interval: Interval,
  property: Str,
  columns: Columns,
  codes: [Code],
) {
  require are_horizons_of(horizons, rows, columns, codes)
  require are_deep_rock_of(deep_rock, rows, columns, codes)
  claim amount_in_rows(amount, rows, interval, property, columns, codes)
    == amount_in_horizons(amount, horizons, pit, interval, property)
      + amount_in_horizons(amount, deep_rock, pit, interval, property)
  decreases rows.size

  if rows.last() is some(last) {
    others = rows[..rows.size - 1]
    earlier = horizons[..horizons.size - Int(depths_of(last, columns) is not none)]
    earlier_rock = deep_rock[..deep_rock.size - Int(deep_rock_in(last, columns, codes) is not none)]
    layers_give_amount(
      pit, amount, earlier, earlier_rock, others, interval, property, columns, codes,
    )
    if depths_of(last, columns) is not none {
      row_gives_amount(
        pit,
        amount,
        horizons[horizons.size - 1],
        last,
        interval,
        property,
        columns,
        codes,
      )
    } else if deep_rock_in(last, columns, codes) is not none {
      row_gives_amount(
        pit,
        amount,
        deep_rock[deep_rock.size - 1],
        last,
        interval,
        property,
        columns,
        codes,
      )
    } else {
      prove row_amount(amount, last, interval, property, columns, codes) == 0
    }
  }
}

proof fn row_gives_amount(
  pit: Pit,
  amount: Amount,
  horizon: Horizon,
  row: [Text],
  interval: Interval,
  property: Str,
  columns: Columns,
  codes: [Code],
) {
  require is_horizon_of(horizon, row, columns, codes)
    or is_deep_rock_of(horizon, row, columns, codes)

  spec sample = averages.sample_of(horizon, pit, property)
  spec thickness = averages.thickness_between(horizon, interval.top.units, interval.bottom.units)
  claim row_amount(amount, row, interval, property, columns, codes)
    == amount_in_layer(amount, sample, thickness)
}

proof fn emptied_row_is_the_same(
  before: [Text],
  after: [Text],
  interval: Interval,
  property: Str,
  columns: Columns,
  codes: [Code],
) {
  require is_emptied(before, after, columns, codes)
  claim is_readable(before, columns, codes) == is_readable(after, columns, [])
  claim row_sample(before, property, columns, codes) == row_sample(after, property, columns, [])
  claim row_thickness(before, interval, columns, codes)
    == row_thickness(after, interval, columns, [])

  prove every name: Text {
    measurement_in(before, name, columns, codes) == measurement_in(after, name, columns, [])
  }

  prove stones_in(before, columns, codes) == stones_in(after, columns, [])
  prove has_readable_cells(before, columns, codes) == has_readable_cells(after, columns, [])
  prove is_all_missing(before, columns, codes) == is_all_missing(after, columns, [])
}

proof fn halves_have_same_values(
  whole: [Text],
  upper: [Text],
  lower: [Text],
  columns: Columns,
  codes: [Code],
) {
  require are_halves(whole, upper, lower, columns)
  claim every property: Text {
    measurement_in(upper, property, columns, codes)
        == measurement_in(whole, property, columns, codes)
      and measurement_in(lower, property, columns, codes)
        == measurement_in(whole, property, columns, codes)
  }

  claim density_in(upper, columns, codes) == density_in(whole, columns, codes)
  claim density_in(lower, columns, codes) == density_in(whole, columns, codes)
  claim stones_in(upper, columns, codes) == stones_in(whole, columns, codes)
  claim stones_in(lower, columns, codes) == stones_in(whole, columns, codes)
}

proof fn halves_add_up(
  amount: Amount,
  whole: [Text],
  upper: [Text],
  lower: [Text],
  interval: Interval,
  property: Str,
  columns: Columns,
  codes: [Code],
) {
  require are_halves(whole, upper, lower, columns), is_readable(whole, columns, codes)
  claim row_amount(amount, whole, interval, property, columns, codes)
    == row_amount(amount, upper, interval, property, columns, codes)
      + row_amount(amount, lower, interval, property, columns, codes)

  halves_have_same_values(whole, upper, lower, columns, codes)
  sample = row_sample(whole, property, columns, codes)
  if bottom_of(whole, columns) is none and not is_rock_row(whole, columns, codes) {
    prove measurement_in(whole, property, columns, codes) is none
  } else {
    halves_fill_the_whole(whole, upper, lower, interval, columns, codes)
    above = row_thickness(upper, interval, columns, codes)
    laws.parts_add_up(amount, sample, above, row_thickness(lower, interval, columns, codes))
  }
}

proof fn halves_fill_the_whole(
  whole: [Text],
  upper: [Text],
  lower: [Text],
  interval: Interval,
  columns: Columns,
  codes: [Code],
) {
  require are_halves(whole, upper, lower, columns)
  require bottom_of(whole, columns) is not none
    or (bottomless_top(whole, columns) is not none and is_rock_row(whole, columns, codes))
  claim row_thickness(whole, interval, columns, codes)
    == row_thickness(upper, interval, columns, codes)
      + row_thickness(lower, interval, columns, codes)

  halves_have_same_values(whole, upper, lower, columns, codes)
  prove if top_of(whole, columns) is some(top) and bottom_of(upper, columns) is some(cut) {
    top.rounded <= cut.rounded
      and if bottom_of(whole, columns) is some(bottom) { cut.rounded <= bottom.rounded }
  }
}

proof fn halves_are_readable(
  whole: [Text],
  upper: [Text],
  lower: [Text],
  columns: Columns,
  codes: [Code],
) {
  require are_halves(whole, upper, lower, columns)
  claim is_readable(whole, columns, codes)
    == (is_readable(upper, columns, codes) and is_readable(lower, columns, codes))

  halves_have_same_values(whole, upper, lower, columns, codes)
  prove has_readable_cells(upper, columns, codes) == has_readable_cells(whole, columns, codes)
  prove has_readable_cells(lower, columns, codes) == has_readable_cells(whole, columns, codes)
  prove is_all_missing(upper, columns, codes) == is_all_missing(whole, columns, codes)
  prove is_all_missing(lower, columns, codes) == is_all_missing(whole, columns, codes)
}

proof fn halves_overlap(
  whole: [Text],
  upper: [Text],
  lower: [Text],
  other: [Text],
  columns: Columns,
  codes: [Code],
) {
  require are_halves(whole, upper, lower, columns), is_readable(whole, columns, codes)
  claim not do_overlap(upper, lower, columns)
  claim do_overlap(whole, other, columns)
    == (do_overlap(upper, other, columns) or do_overlap(lower, other, columns))
  claim do_overlap(other, whole, columns)
    == (do_overlap(other, upper, columns) or do_overlap(other, lower, columns))
}
