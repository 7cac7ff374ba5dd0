// Lemmas about a pit's rows, and the layers that they become. Nothing here is compiled.
part of pit_rows

proof fn layers_overlap_as_rows_do(
  horizons: [Horizon],
  bottomless_rows: [Bottomless],
  rows: [List<Text>],
  format: RowFormat,
) {
  require are_horizons_of(horizons, rows, format)
  require are_bottomless_in(bottomless_rows, rows, format)
  claim are_apart(rows, format)
    == (pits.are_apart(horizons) and bottomless.are_clear(bottomless_rows, horizons))
  decreases rows.size

  if rows.last() is some(last) {
    others = rows[..rows.size - 1]
    earlier = horizons[..horizons.size - Int(depths_of(last, format) is not none)]
    earlier_bottomless =
      bottomless_rows[..bottomless_rows.size - Int(bottomless_top(last, format) is not none)]
    layers_overlap_as_rows_do(earlier, earlier_bottomless, others, format)
    prove every row in others {
      if depths_of(row, format) is some(own) {
        any horizon in earlier { horizon.depths == own }
      }
    }

    prove every horizon in earlier {
      any row in others { depths_of(row, format) == horizon.depths }
    }

    prove every row in others {
      if bottomless_top(row, format) is some(top) {
        any own in earlier_bottomless { own.top == top }
      }
    }

    prove every own in earlier_bottomless {
      any row in others { bottomless_top(row, format) == own.top }
    }

    if bottomless_top(last, format) is some(top) {
      prove depths_of(last, format) is none
      prove identical(earlier, horizons)
      prove bottomless_rows.size == earlier_bottomless.size + 1
        and bottomless_rows[bottomless_rows.size - 1].top == top
      prove if earlier_bottomless.size > 0 {
        any row in others { bottomless_top(row, format) == earlier_bottomless[0].top }
      }

      prove (every row in others { not do_overlap(row, last, format) })
        == bottomless.are_clear(bottomless_rows, horizons)
    } else if depths_of(last, format) is some(own) {
      prove identical(earlier_bottomless, bottomless_rows)
      prove horizons.size == earlier.size + 1 and horizons[horizons.size - 1].depths == own
      prove (every row in others { not do_overlap(row, last, format) })
        == (every row in bottomless_rows { own.bottom <= row.top }
          and every horizon in earlier { not horizon.depths.overlaps(own) })
      prove bottomless.are_clear(bottomless_rows, horizons)
        == (bottomless.are_clear(bottomless_rows, earlier)
          and every row in bottomless_rows { own.bottom <= row.top })
    } else {
      prove identical(earlier, horizons) and identical(earlier_bottomless, bottomless_rows)
    }
  }
}

proof fn deep_rock_is_bottomless(rows: [List<Text>], format: RowFormat) {
  spec own = rows.filter(row => bottomless_top(row, format) is not none)
  spec deep = rows.filter(row => deep_rock_in(row, format) is not none)
  claim deep == own.filter(row => deep_rock_in(row, format) is not none)
}

proof fn emptied_row_is_the_same(before: [Text], after: [Text], format: RowFormat) {
  require is_emptied(before, after, format)

  spec uncoded = without_codes(format)
  claim is_faultless(before, format) == is_faultless(after, uncoded)
  claim have_same_ground(before, after, format, uncoded)

  prove every name: Text {
    measurement_in(before, name, format) == measurement_in(after, name, uncoded)
  }

  prove stones_in(before, format) == stones_in(after, uncoded)
  prove has_readable_cells(before, format) == has_readable_cells(after, uncoded)
  prove has_possible_contents(before, format) == has_possible_contents(after, uncoded)
  prove is_all_missing(before, format) == is_all_missing(after, uncoded)
}

proof fn halves_have_same_values(whole: [Text], upper: [Text], lower: [Text], format: RowFormat) {
  require are_halves(whole, upper, lower, format)
  claim every property: Text {
    measurement_in(upper, property, format) == measurement_in(whole, property, format)
      and measurement_in(lower, property, format) == measurement_in(whole, property, format)
  }

  claim density_in(upper, format) == density_in(whole, format)
  claim density_in(lower, format) == density_in(whole, format)
  claim stones_in(upper, format) == stones_in(whole, format)
  claim stones_in(lower, format) == stones_in(whole, format)
}

proof fn halves_have_same_ground(
  whole: [Text],
  upper: [Text],
  lower: [Text],
  depth: Int,
  format: RowFormat,
) {
  require are_halves(whole, upper, lower, format), is_faultless(whole, format)
  claim row_has_rock(whole, depth, format)
    == (row_has_rock(upper, depth, format) or row_has_rock(lower, depth, format))

  // Cutting a marker row that has no bottom makes a horizon of its upper half.
  claim (bottomless_top(whole, format) is some(top) and top.units <= depth)
    or row_has_soil(whole, depth, format)
      == (row_has_soil(upper, depth, format) or row_has_soil(lower, depth, format))

  halves_have_same_values(whole, upper, lower, format)
  if bottom_of(whole, format) is not none or is_rock_row(whole, format) {
    halves_fill_the_whole(whole, upper, lower, depth, format)
  }
}

proof fn halves_have_same_soil(
  whole: [Text],
  upper: [Text],
  lower: [Text],
  depth: Int,
  property: Str,
  format: RowFormat,
) {
  require are_halves(whole, upper, lower, format), is_faultless(whole, format)
  claim row_soil(whole, depth, property, format)
    == (row_soil(upper, depth, property, format) else row_soil(lower, depth, property, format))

  halves_have_same_values(whole, upper, lower, format)

  // Any other row with no bottom has no measurement, and so neither do its halves.
  if bottom_of(whole, format) is not none or is_rock_row(whole, format) {
    halves_fill_the_whole(whole, upper, lower, depth, format)
  }
}

proof fn halves_fill_the_whole(
  whole: [Text],
  upper: [Text],
  lower: [Text],
  depth: Int,
  format: RowFormat,
) {
  require are_halves(whole, upper, lower, format)
  require bottom_of(whole, format) is not none
    or (bottomless_top(whole, format) is not none and is_rock_row(whole, format))
  claim row_holds(whole, depth, format)
    == (row_holds(upper, depth, format) or row_holds(lower, depth, format))

  prove if top_of(whole, format) is some(top) and bottom_of(upper, format) is some(cut) {
    top.rounded <= cut.rounded
      and if bottom_of(whole, format) is some(bottom) { cut.rounded <= bottom.rounded }
  }
}

proof fn halves_are_faultless(whole: [Text], upper: [Text], lower: [Text], format: RowFormat) {
  require are_halves(whole, upper, lower, format)
  claim is_faultless(whole, format) == (is_faultless(upper, format) and is_faultless(lower, format))

  halves_have_same_values(whole, upper, lower, format)
  prove has_readable_cells(upper, format) == has_readable_cells(whole, format)
  prove has_readable_cells(lower, format) == has_readable_cells(whole, format)
  prove has_possible_contents(upper, format) == has_possible_contents(whole, format)
  prove has_possible_contents(lower, format) == has_possible_contents(whole, format)
  prove is_all_missing(upper, format) == is_all_missing(whole, format)
  prove is_all_missing(lower, format) == is_all_missing(whole, format)
}

proof fn other_rows_stay_faultless(
  before: [List<Text>],
  after: [List<Text>],
  at: Int,
  format: RowFormat,
) {
  require 0 <= at < before.size, after.size == before.size + 1
  require after == before[..at] + [after[at], after[at + 1]] + before[at + 1..]
  require is_faultless(before[at], format)
    == (is_faultless(after[at], format) and is_faultless(after[at + 1], format))
  claim (every row in after { is_faultless(row, format) })
    == every row in before { is_faultless(row, format) }
}

proof fn halves_overlap(
  whole: [Text],
  upper: [Text],
  lower: [Text],
  other: [Text],
  format: RowFormat,
) {
  require are_halves(whole, upper, lower, format), is_faultless(whole, format)
  claim not do_overlap(upper, lower, format)
  claim do_overlap(whole, other, format)
    == (do_overlap(upper, other, format) or do_overlap(lower, other, format))
  claim do_overlap(other, whole, format)
    == (do_overlap(other, upper, format) or do_overlap(other, lower, format))
}

proof fn filling_refuses_no_row(row: [Text], a: RowFormat, b: RowFormat) {
  require read_alike(a, b)
  claim is_faultless(row, a) == is_faultless(row, b)

  prove every name, at in a.columns.properties { b.columns.properties.get(name) == at }
  prove every name, at in b.columns.properties { a.columns.properties.get(name) == at }
  prove stones_in(row, a) == stones_in(row, b)
  prove density_in(row, a) == density_in(row, b)
  prove has_readable_cells(row, a) == has_readable_cells(row, b)
  prove is_all_missing(row, a) == is_all_missing(row, b)
  prove has_possible_contents(row, a) == has_possible_contents(row, b)
  prove has_good_cells(row, a) == has_good_cells(row, b)
  prove is_marker_row(row, a) == is_marker_row(row, b)
  prove is_sliver(row, a) == is_sliver(row, b)
}
