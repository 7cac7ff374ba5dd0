// Edits to a pit's rows that change none of its results. Nothing here is compiled.
// `PitFile.pit` claims to succeed just when the rows `make_a_pit`, and then to return a pit that
// `is_pit_of` them. So `a` and `b` stand for what it returns before and after each edit.
part of pit_file

// Whether `after` is `before` with each missing value, however it's written, left empty.
spec fn is_emptied(before: [Text], after: [Text], columns: Columns, codes: [Code]) -> Bool {
  cell_at(after, columns.top) == emptied_depth(cell_at(before, columns.top), codes)
    and cell_at(after, columns.bottom) == emptied_depth(cell_at(before, columns.bottom), codes)
    and every _, at in columns.properties {
      cell = cell_at(before, at)
      cell_at(after, at) == if is_missing(cell, codes) { "" } else { cell }
    }
}

spec fn emptied_depth(cell: Str, codes: [Code]) -> Str {
  if is_missing_depth(cell, codes) { "" } else { cell }
}

pub proof fn a_code_is_an_empty_cell(
  before: [List<Text>],
  after: [List<Text>],
  columns: Columns,
  codes: [Code],
  a: Pit,
  b: Pit,
  interval: Interval,
  property: Str,
) {
  require after.size == before.size
  require every at, row in before { is_emptied(row, after[at], columns, codes) }
  claim make_a_pit(before, columns, codes) == make_a_pit(after, columns, [])
  claim if is_pit_of(a, before, columns, codes) and is_pit_of(b, after, columns, []) {
    average(a, interval, property) == average(b, interval, property)
      and stock(a, interval, property) == stock(b, interval, property)
  }

  prove every at, row in before {
    is_readable(row, columns, codes) == is_readable(after[at], columns, [])
      and depths_of(row, columns, codes) == depths_of(after[at], columns, [])
      and bottomless_top(row, columns, codes) == bottomless_top(after[at], columns, [])
  } by {
    emptied_row_is_the_same(row, after[at], columns, codes)
  }

  same_depths_overlap_alike(before, columns, codes, after, columns, [])
  if is_pit_of(a, before, columns, codes) and is_pit_of(b, after, columns, []) {
    prove every depth: Int {
      every name: Text {
        soil_at(a.horizons, a.weighing, depth)?.get(name)
          == soil_at(b.horizons, a.weighing, depth)?.get(name)
      }
    } by {
      rows_give_soil(a, before, depth, name, columns, codes)
      rows_give_soil(b, after, depth, name, columns, [])
      prove every at, row in before {
        row_soil(row, depth, name, columns, codes) == row_soil(after[at], depth, name, columns, [])
      } by {
        emptied_row_is_the_same(row, after[at], columns, codes)
      }
    }

    prove every depth: Int { have_same_ground(a, b, depth) } by {
      rows_give_ground(a, before, depth, columns, codes)
      rows_give_ground(b, after, depth, columns, [])
      prove every at, row in before {
        row_has_rock(row, depth, columns, codes) == row_has_rock(after[at], depth, columns, [])
          and row_has_soil(row, depth, columns, codes)
            == row_has_soil(after[at], depth, columns, [])
      } by {
        emptied_row_is_the_same(row, after[at], columns, codes)
      }
    }

    laws.same_soil_gives_same_results(a, b, interval, property)
  }
}

pub proof fn bedrock_changes_no_average(
  before: [List<Text>],
  after: [List<Text>],
  at: Int,
  columns: Columns,
  codes: [Code],
  a: Pit,
  b: Pit,
  interval: Interval,
  property: Str,
) {
  require 0 <= at < after.size and is_bedrock(after[at], columns, codes)
  require before == after[..at] + after[at + 1..]
  require is_pit_of(a, before, columns, codes)
  require is_pit_of(b, after, columns, codes)
  claim average(a, interval, property) == average(b, interval, property)
  claim is_rock_row(after[at], columns, codes)
    or stock(a, interval, property) == stock(b, interval, property)

  prove every depth: Int { not row_has_soil(after[at], depth, columns, codes) }
  prove every depth: Int {
    every name: Text {
      soil_at(a.horizons, a.weighing, depth)?.get(name)
        == soil_at(b.horizons, a.weighing, depth)?.get(name)
    }
  } by {
    rows_give_soil(a, before, depth, name, columns, codes)
    rows_give_soil(b, after, depth, name, columns, codes)
  }

  prove every depth: Int {
    is_soil_at(a.horizons, a.weighing, depth) == is_soil_at(b.horizons, a.weighing, depth)
      and (is_rock_row(after[at], columns, codes) or is_rock_at(a, depth) == is_rock_at(b, depth))
  } by {
    rows_give_ground(a, before, depth, columns, codes)
    rows_give_ground(b, after, depth, columns, codes)
  }

  laws.same_soil_gives_same_results(a, b, interval, property)
}

// Whether `after` is `before` with the row at `at` cut in two.
spec fn is_split(
  before: [List<Text>],
  after: [List<Text>],
  at: Int,
  columns: Columns,
  codes: [Code],
) -> Bool {
  0 <= at < before.size
    and after.size == before.size + 1
    and after == before[..at] + [after[at], after[at + 1]] + before[at + 1..]
    and are_halves(before[at], after[at], after[at + 1], columns, codes)
}

// Whether `upper` and `lower` are `whole`, cut at any depth that's inside it as written. A code
// is no depth.
spec fn are_halves(
  whole: [Text],
  upper: [Text],
  lower: [Text],
  columns: Columns,
  codes: [Code],
) -> Bool {
  top = top_of(whole, columns, codes) else return false
  cut = bottom_of(upper, columns, codes) else return false
  top.number.exact() < cut.number.exact()
    and if bottom_of(whole, columns, codes) is some(bottom) {
      cut.number.exact() < bottom.number.exact()
    }
    and top_of(upper, columns, codes) == top
    and top_of(lower, columns, codes) == cut
    and cell_at(lower, columns.bottom) == cell_at(whole, columns.bottom)
    and every _, at in columns.properties {
      cell_at(upper, at) == cell_at(whole, at) and cell_at(lower, at) == cell_at(whole, at)
    }
}

pub proof fn splitting_a_row_changes_no_refusal(
  before: [List<Text>],
  after: [List<Text>],
  at: Int,
  columns: Columns,
  codes: [Code],
) {
  require is_split(before, after, at, columns, codes)
  claim make_a_pit(after, columns, codes) == make_a_pit(before, columns, codes)

  whole = before[at]
  upper = after[at]
  lower = after[at + 1]
  halves_are_readable(whole, upper, lower, columns, codes)
  other_rows_stay_readable(before, after, at, columns, codes)
  if is_readable(whole, columns, codes) {
    prove every other in before {
      do_overlap(whole, other, columns, codes)
          == (do_overlap(upper, other, columns, codes) or do_overlap(lower, other, columns, codes))
        and do_overlap(other, whole, columns, codes)
          == (do_overlap(other, upper, columns, codes) or do_overlap(other, lower, columns, codes))
    } by {
      halves_overlap(whole, upper, lower, other, columns, codes)
    }
  }
}

pub proof fn splitting_a_row_changes_no_result(
  before: [List<Text>],
  after: [List<Text>],
  at: Int,
  columns: Columns,
  codes: [Code],
  a: Pit,
  b: Pit,
  interval: Interval,
  property: Str,
) {
  require is_split(before, after, at, columns, codes) and make_a_pit(before, columns, codes)
  require is_pit_of(a, before, columns, codes)
  require is_pit_of(b, after, columns, codes)
  claim average(a, interval, property) == average(b, interval, property)
  claim stock(a, interval, property) == stock(b, interval, property)

  prove before == before[..at] + [before[at]] + before[at + 1..]
  prove every row in before { row == before[at] or after.has(row) }
  prove every depth: Int {
    every name: Text {
      soil_at(a.horizons, a.weighing, depth)?.get(name)
        == soil_at(b.horizons, a.weighing, depth)?.get(name)
    }
  } by {
    rows_give_soil(a, before, depth, name, columns, codes)
    rows_give_soil(b, after, depth, name, columns, codes)
    halves_have_same_soil(before[at], after[at], after[at + 1], depth, name, columns, codes)
  }

  // Cutting bedrock adds a horizon with no measurements, but there's no density below to fill from.
  if bottomless_top(before[at], columns, codes) is some(top) {
    no_soil_is_below_bedrock(a, before, at, top, columns, codes)
  }

  prove every depth: Int {
    is_rock_at(a, depth) == is_rock_at(b, depth)
      and (is_soil_at(a.horizons, a.weighing, depth) == is_soil_at(b.horizons, a.weighing, depth)
        or is_below_densities(a.horizons, a.weighing, depth))
  } by {
    rows_give_ground(a, before, depth, columns, codes)
    rows_give_ground(b, after, depth, columns, codes)
    halves_have_same_ground(before[at], after[at], after[at + 1], depth, columns, codes)
  }

  laws.same_soil_gives_same_results(a, b, interval, property)
}

// `one` and `other` are what `PitFile.read` finds under the same headings, for two choices of
// properties.
pub proof fn other_columns_change_no_result(
  names: [List<u8>],
  rows: [List<Text>],
  one: Columns,
  other: Columns,
  chosen: [Text],
  other_chosen: [Text],
  codes: [Code],
  a: Pit,
  b: Pit,
  interval: Interval,
  property: Str,
) {
  require one.are_found_in(names, chosen, one.weighing), is_wanted(names, chosen, property)
  require other.are_found_in(names, other_chosen, one.weighing)
  require is_wanted(names, other_chosen, property)
  require is_pit_of(a, rows, one, codes), is_pit_of(b, rows, other, codes)
  claim average(a, interval, property) == average(b, interval, property)
  claim stock(a, interval, property) == stock(b, interval, property)

  prove every name: Text {
    if depends_on(property, a.weighing, name) {
      one.properties.get(name) == other.properties.get(name)
    }
  }

  prove every row in rows { stones_in(row, one, codes) == stones_in(row, other, codes) }
  prove every depth: Int {
    every name: Text {
      if depends_on(property, a.weighing, name) {
        soil_at(a.horizons, a.weighing, depth)?.get(name)
          == soil_at(b.horizons, a.weighing, depth)?.get(name)
      }
    }
  } by {
    rows_give_soil(a, rows, depth, name, one, codes)
    rows_give_soil(b, rows, depth, name, other, codes)
    prove every row in rows {
      row_soil(row, depth, name, one, codes) == row_soil(row, depth, name, other, codes)
    }
  }

  prove every depth: Int { have_same_ground(a, b, depth) } by {
    rows_give_ground(a, rows, depth, one, codes)
    rows_give_ground(b, rows, depth, other, codes)
    prove every row in rows {
      row_holds(row, depth, one, codes) == row_holds(row, depth, other, codes)
    }
  }

  laws.same_soil_gives_same_results(a, b, interval, property)
}

pub proof fn filling_refuses_no_file(
  rows: [List<List<u8>>],
  chosen: [Text],
  a: Weighing,
  b: Weighing,
  codes: [Code],
) {
  require laws.weigh_alike(a, b)
  claim is_usable(rows, chosen, a, codes) == is_usable(rows, chosen, b, codes)
}

pub proof fn filling_refuses_no_pit(rows: [List<Text>], a: Columns, b: Columns, codes: [Code]) {
  require a.weighing is some(one) and b.weighing is some(other) and laws.weigh_alike(one, other)
  require a.top == b.top, a.bottom == b.bottom, a.properties == b.properties
  claim make_a_pit(rows, a, codes) == make_a_pit(rows, b, codes)

  prove every row in rows { is_readable(row, a, codes) == is_readable(row, b, codes) } by {
    filling_refuses_no_row(row, a, b, codes)
  }
}
