// Lemmas about a pit's rows, and the layers that they become. Nothing here is compiled.
part of pit_file

proof fn layers_overlap_as_rows_do(
  horizons: [Horizon],
  bottomless: [Bottomless],
  rows: [List<Text>],
  columns: Columns,
  codes: [Code],
) {
  require are_horizons_of(horizons, rows, columns, codes)
  require are_bottomless_in(bottomless, rows, columns)
  claim are_apart(rows, columns)
    == (pits.are_apart(horizons) and bedrock.are_clear(bottomless, horizons))
  decreases rows.size

  if rows.last() is some(last) {
    others = rows[..rows.size - 1]
    earlier = horizons[..horizons.size - Int(depths_of(last, columns) is not none)]
    earlier_bottomless =
      bottomless[..bottomless.size - Int(bottomless_top(last, columns) is not none)]
    prove rows == others + [last]
    layers_overlap_as_rows_do(earlier, earlier_bottomless, others, columns, codes)
    prove are_apart(rows, columns)
      == (are_apart(others, columns) and every row in others { not do_overlap(row, last, columns) })
    prove every row in others {
      if depths_of(row, columns) is some(own) {
        any horizon in earlier { horizon.depths == own }
      }
    }

    prove every horizon in earlier {
      any row in others { depths_of(row, columns) == horizon.depths }
    }

    prove every row in others {
      if bottomless_top(row, columns) is some(top) {
        any own in earlier_bottomless { own.top == top }
      }
    }

    prove every own in earlier_bottomless {
      any row in others { bottomless_top(row, columns) == own.top }
    }

    if bottomless_top(last, columns) is some(top) {
      prove depths_of(last, columns) is none
      prove identical(earlier, horizons)
      prove bottomless.size == earlier_bottomless.size + 1
        and bottomless[bottomless.size - 1].top == top
      prove if earlier_bottomless.size > 0 {
        any row in others { bottomless_top(row, columns) == earlier_bottomless[0].top }
      }

      prove (every row in others { not do_overlap(row, last, columns) })
        == bedrock.are_clear(bottomless, horizons)
    } else if depths_of(last, columns) is some(own) {
      prove identical(earlier_bottomless, bottomless)
      prove horizons.size == earlier.size + 1 and horizons[horizons.size - 1].depths == own
      prove (every row in others { not do_overlap(row, last, columns) })
        == (every row in bottomless { own.bottom <= row.top }
          and every horizon in earlier { not horizon.depths.overlaps(own) })
      prove bedrock.are_clear(bottomless, horizons)
        == (bedrock.are_clear(bottomless, earlier)
          and every row in bottomless { own.bottom <= row.top })
    } else {
      prove identical(earlier, horizons) and identical(earlier_bottomless, bottomless)
    }
  }
}
