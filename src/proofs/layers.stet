// Lemmas about a pit's rows, and the layers that they become. Nothing here is compiled.
part of pit_file

proof fn layers_overlap_as_rows_do(
  horizons: [Horizon],
  bottomless: [Bottomless],
  rows: [List<Text>],
  columns: Columns,
  codes: [Code],
) {
  require are_horizons_of(horizons, rows, columns, codes)
  require are_bottomless_in(bottomless, rows, columns)
  claim are_apart(rows, columns)
    == (pits.are_apart(horizons) and bedrock.are_clear(bottomless, horizons))
  decreases rows.size

  if rows.last() is some(last) {
    others = rows[..rows.size - 1]
    earlier = horizons[..horizons.size - Int(depths_of(last, columns) is not none)]
    earlier_bottomless =
      bottomless[..bottomless.size - Int(bottomless_top(last, columns) is not none)]
    prove rows == others + [last]
    layers_overlap_as_rows_do(earlier, earlier_bottomless, others, columns, codes)
    prove are_apart(rows, columns)
      == (are_apart(others, columns) and every row in others { not do_overlap(row, last, columns) })
    prove every row in others {
      if depths_of(row, columns) is some(own) {
        any horizon in earlier { horizon.depths == own }
      }
    }

    prove every horizon in earlier {
      any row in others { depths_of(row, columns) == horizon.depths }
    }

    prove every row in others {
      if bottomless_top(row, columns) is some(top) {
        any own in earlier_bottomless { own.top == top }
      }
    }

    prove every own in earlier_bottomless {
      any row in others { bottomless_top(row, columns) == own.top }
    }

    if bottomless_top(last, columns) is some(top) {
      prove depths_of(last, columns) is none
      prove identical(earlier, horizons)
      prove bottomless.size == earlier_bottomless.size + 1
        and bottomless[bottomless.size - 1].top == top
      prove if earlier_bottomless.size > 0 {
        any row in others { bottomless_top(row, columns) == earlier_bottomless[0].top }
      }

      prove (every row in others { not do_overlap(row, last, columns) })
        == bedrock.are_clear(bottomless, horizons)
    } else if depths_of(last, columns) is some(own) {
      prove identical(earlier_bottomless, bottomless)
      prove horizons.size == earlier.size + 1 and horizons[horizons.size - 1].depths == own
      prove (every row in others { not do_overlap(row, last, columns) })
        == (every row in bottomless { own.bottom <= row.top }
          and every horizon in earlier { not horizon.depths.overlaps(own) })
      prove bedrock.are_clear(bottomless, horizons)
        == (bedrock.are_clear(bottomless, earlier)
          and every row in bottomless { own.bottom <= row.top })
    } else {
      prove identical(earlier, horizons) and identical(earlier_bottomless, bottomless)
    }
  }
}

spec fn row_weight(
  row: [Text],
  interval: Interval,
  property: Str,
  columns: Columns,
  codes: [Code],
) -> Int {
  if measurement_in(row, property, columns, codes) is none { return 0 }
  own = depths_of(row, columns) else return 0
  max(0, min(own.bottom.units, interval.bottom.units) - max(own.top.units, interval.top.units))
}

spec fn row_total(
  row: [Text],
  interval: Interval,
  property: Str,
  columns: Columns,
  codes: [Code],
) -> Int {
  value = measurement_in(row, property, columns, codes) else return 0
  value.exact() * row_weight(row, interval, property, columns, codes)
}

proof fn rows_give_totals(
  horizons: [Horizon],
  rows: [List<Text>],
  interval: Interval,
  property: Str,
  columns: Columns,
  codes: [Code],
) {
  require are_horizons_of(horizons, rows, columns, codes)
  claim averages.amount_in_horizons(:weight, horizons, none, interval, property)
    == rows.sum(row => row_weight(row, interval, property, columns, codes))
  claim averages.amount_in_horizons(:total, horizons, none, interval, property)
    == rows.sum(row => row_total(row, interval, property, columns, codes))
  decreases rows.size

  if rows.last() is some(last) {
    others = rows[..rows.size - 1]
    earlier = horizons[..horizons.size - Int(depths_of(last, columns) is not none)]
    rows_give_totals(earlier, others, interval, property, columns, codes)
    if depths_of(last, columns) is not none {
      horizon = horizons[horizons.size - 1]
      prove is_horizon_of(horizon, last, columns, codes)
      prove horizon.measurements.get(property) == measurement_in(last, property, columns, codes)
      prove averages.amount_in_horizons(:weight, [horizon], none, interval, property)
        == row_weight(last, interval, property, columns, codes)
    }
  }
}

proof fn halves_add_up(
  whole: [Text],
  upper: [Text],
  lower: [Text],
  interval: Interval,
  property: Str,
  columns: Columns,
  codes: [Code],
) {
  require are_halves(whole, upper, lower, columns), is_readable(whole, columns, codes)
  claim row_weight(whole, interval, property, columns, codes)
    == row_weight(upper, interval, property, columns, codes)
      + row_weight(lower, interval, property, columns, codes)
  claim row_total(whole, interval, property, columns, codes)
    == row_total(upper, interval, property, columns, codes)
      + row_total(lower, interval, property, columns, codes)

  prove measurement_in(upper, property, columns, codes)
    == measurement_in(whole, property, columns, codes)
  prove measurement_in(lower, property, columns, codes)
    == measurement_in(whole, property, columns, codes)
}

proof fn halves_are_readable(
  whole: [Text],
  upper: [Text],
  lower: [Text],
  columns: Columns,
  codes: [Code],
) {
  require are_halves(whole, upper, lower, columns)
  claim is_readable(whole, columns, codes)
    == (is_readable(upper, columns, codes) and is_readable(lower, columns, codes))

  prove has_readable_cells(upper, columns, codes) == has_readable_cells(whole, columns, codes)
  prove has_readable_cells(lower, columns, codes) == has_readable_cells(whole, columns, codes)
  prove is_all_missing(upper, columns, codes) == is_all_missing(whole, columns, codes)
  prove is_all_missing(lower, columns, codes) == is_all_missing(whole, columns, codes)
}

proof fn halves_overlap(
  whole: [Text],
  upper: [Text],
  lower: [Text],
  other: [Text],
  columns: Columns,
  codes: [Code],
) {
  require are_halves(whole, upper, lower, columns), is_readable(whole, columns, codes)
  claim not do_overlap(upper, lower, columns)
  claim do_overlap(whole, other, columns)
    == (do_overlap(upper, other, columns) or do_overlap(lower, other, columns))
  claim do_overlap(other, whole, columns)
    == (do_overlap(other, upper, columns) or do_overlap(other, lower, columns))
}
