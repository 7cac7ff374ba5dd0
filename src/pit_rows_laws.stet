// Rules that follow from what `build_pit` claims. Nothing here is compiled.
// It succeeds just when the rows `make_a_pit`, and then returns a pit that `is_pit_of` them. So the
// pits `a` and `b` stand for what it returns before and after a change to the rows or the settings.
part of pit_rows

// ## Edits to the rows

// Whether `after` is `before` with each missing value, however it's written, left empty.
spec fn is_emptied(before: [Text], after: [Text], format: RowFormat) -> Bool {
  cell_at(after, format.columns.top)
      == emptied_depth(cell_at(before, format.columns.top), format.codes)
    and cell_at(after, format.columns.bottom)
      == emptied_depth(cell_at(before, format.columns.bottom), format.codes)
    and every _, at in format.columns.properties {
      cell = cell_at(before, at)
      cell_at(after, at) == if spells_empty_na_or_code(cell, format.codes) { "" } else { cell }
    }
}

spec fn emptied_depth(cell: Str, codes: [Code]) -> Str {
  if spells_empty_na_or_depth_code(cell, codes) { "" } else { cell }
}

spec fn without_codes(format: RowFormat) -> RowFormat { RowFormat { ..format, codes: [] } }

pub proof fn a_code_is_an_empty_cell(
  before: [List<Text>],
  after: [List<Text>],
  format: RowFormat,
  a: Pit,
  b: Pit,
  interval: Interval,
  property: Str,
) {
  require after.size == before.size
  require every at, row in before { is_emptied(row, after[at], format) }

  spec uncoded = without_codes(format)
  claim make_a_pit(before, format) == make_a_pit(after, uncoded)
  claim if is_pit_of(a, before, format) and is_pit_of(b, after, uncoded) {
    average(a, interval, property) == average(b, interval, property)
      and stock(a, interval, property) == stock(b, interval, property)
  }

  prove every at, row in before {
    is_faultless(row, format) == is_faultless(after[at], uncoded)
      and depths_of(row, format) == depths_of(after[at], uncoded)
      and bottomless_top(row, format) == bottomless_top(after[at], uncoded)
      and have_same_ground(row, after[at], format, uncoded)
  } by {
    emptied_row_is_the_same(row, after[at], format)
  }

  if is_pit_of(a, before, format) and is_pit_of(b, after, uncoded) {
    same_ground_gives_same_results(before, after, format, uncoded, a, b, interval, property)
  }
}

pub proof fn a_marker_row_changes_no_average(
  before: [List<Text>],
  after: [List<Text>],
  at: Int,
  format: RowFormat,
  a: Pit,
  b: Pit,
  interval: Interval,
  property: Str,
) {
  require 0 <= at < after.size and is_marker_row(after[at], format)
  require before == after[..at] + after[at + 1..]
  require is_pit_of(a, before, format)
  require is_pit_of(b, after, format)
  claim average(a, interval, property) == average(b, interval, property)
  claim is_rock_row(after[at], format)
    or stock(a, interval, property) == stock(b, interval, property)

  prove every depth: Int { not row_has_soil(after[at], depth, format) }

  same_ground_gives_same_results(before, after, format, format, a, b, interval, property)
}

// Whether `after` is `before` with the row at `at` cut in two.
spec fn is_split(before: [List<Text>], after: [List<Text>], at: Int, format: RowFormat) -> Bool {
  0 <= at < before.size
    and after.size == before.size + 1
    and after == before[..at] + [after[at], after[at + 1]] + before[at + 1..]
    and are_halves(before[at], after[at], after[at + 1], format)
}

// Whether `upper` and `lower` are `whole`, cut at any depth that's inside it as written. A code
// is no depth.
spec fn are_halves(whole: [Text], upper: [Text], lower: [Text], format: RowFormat) -> Bool {
  top = top_of(whole, format) else return false
  cut = bottom_of(upper, format) else return false
  top.number.exact() < cut.number.exact()
    and if bottom_of(whole, format) is some(bottom) { cut.number.exact() < bottom.number.exact() }
    and top_of(upper, format) == top
    and top_of(lower, format) == cut
    and cell_at(lower, format.columns.bottom) == cell_at(whole, format.columns.bottom)
    and every _, at in format.columns.properties {
      cell_at(upper, at) == cell_at(whole, at) and cell_at(lower, at) == cell_at(whole, at)
    }
}

pub proof fn splitting_a_row_changes_no_refusal(
  before: [List<Text>],
  after: [List<Text>],
  at: Int,
  format: RowFormat,
) {
  require is_split(before, after, at, format)
  claim make_a_pit(after, format) == make_a_pit(before, format)

  whole = before[at]
  upper = after[at]
  lower = after[at + 1]
  halves_are_faultless(whole, upper, lower, format)
  other_rows_stay_faultless(before, after, at, format)
  if is_faultless(whole, format) {
    prove every other in before {
      do_overlap(whole, other, format)
          == (do_overlap(upper, other, format) or do_overlap(lower, other, format))
        and do_overlap(other, whole, format)
          == (do_overlap(other, upper, format) or do_overlap(other, lower, format))
    } by {
      halves_overlap(whole, upper, lower, other, format)
    }
  }
}

pub proof fn splitting_a_row_changes_no_result(
  before: [List<Text>],
  after: [List<Text>],
  at: Int,
  format: RowFormat,
  a: Pit,
  b: Pit,
  interval: Interval,
  property: Str,
) {
  require is_split(before, after, at, format) and make_a_pit(before, format)
  require is_pit_of(a, before, format)
  require is_pit_of(b, after, format)
  claim average(a, interval, property) == average(b, interval, property)
  claim stock(a, interval, property) == stock(b, interval, property)

  prove every depth: Int {
    every name: Text {
      keeps_soil(before, after, depth, name, format, format)
        and keeps_soil(after, before, depth, name, format, format)
    }
  } by {
    halves_have_same_soil(before[at], after[at], after[at + 1], depth, name, format)
  }

  // Cutting a marker row may add a horizon with no measurements, but there's no density below it to
  // fill from.
  if bottomless_top(before[at], format) is some(top) {
    no_soil_is_below_a_bottomless_row(a, before, at, top, format)
  }

  prove every depth: Int {
    rows_have_rock(before, depth, format) == rows_have_rock(after, depth, format)
      and (rows_have_soil(before, depth, format) == rows_have_soil(after, depth, format)
        or is_below_densities(a.horizons, a.weighing, depth))
  } by {
    halves_have_same_ground(before[at], after[at], after[at + 1], depth, format)
  }

  same_ground_gives_same_results(before, after, format, format, a, b, interval, property)
}

// ## Changes to the settings

// `one` and `other` are what `PitFile.read` finds under the same headings, for two choices of
// properties.
pub proof fn other_columns_change_no_result(
  names: [List<u8>],
  rows: [List<Text>],
  one: RowFormat,
  other: RowFormat,
  settings: Settings,
  other_chosen: List<Text>,
  a: Pit,
  b: Pit,
  interval: Interval,
  property: Str,
) {
  require one.is_found_in(names, settings)
  require other.is_found_in(names, Settings { ..settings, chosen: other_chosen })
  require is_wanted(names, settings.chosen, property), is_wanted(names, other_chosen, property)
  require is_pit_of(a, rows, one), is_pit_of(b, rows, other)
  claim average(a, interval, property) == average(b, interval, property)
  claim stock(a, interval, property) == stock(b, interval, property)

  prove every name: Text {
    if depends_on(property, a.weighing, name) {
      one.columns.properties.get(name) == other.columns.properties.get(name)
    }
  }

  prove every row in rows { stones_in(row, one) == stones_in(row, other) }
  prove every row in rows {
    depths_of(row, one) == depths_of(row, other)
      and deep_rock_in(row, one) == deep_rock_in(row, other)
  }

  same_ground_gives_same_results(rows, rows, one, other, a, b, interval, property)
}

// Whether the two read a row's depths and measurements alike, though only one may fill densities.
spec fn read_alike(a: RowFormat, b: RowFormat) -> Bool {
  a.weighing is some(one)
    and b.weighing is some(other)
    and laws.weigh_alike(one, other)
    and identical(a.codes, b.codes)
    and a.columns.top == b.columns.top
    and a.columns.bottom == b.columns.bottom
    and a.columns.properties == b.columns.properties
}

pub proof fn filling_refuses_no_pit(rows: [List<Text>], a: RowFormat, b: RowFormat) {
  require read_alike(a, b)
  claim make_a_pit(rows, a) == make_a_pit(rows, b)

  prove every row in rows { is_faultless(row, a) == is_faultless(row, b) } by {
    filling_refuses_no_row(row, a, b)
  }
}
