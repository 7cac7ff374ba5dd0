// Rules that follow from what `average` and `stock` claim. Nothing here is compiled.
part proofs/amounts, proofs/slices

import big { is_rounded_quotient }
import ./averages {
  Amount, Row, amount_in_horizons, amount_in_layer, amount_in_pit, average, sample_of, stock,
  stock_unit, thickness_between,
}
import ./depths { Distance, Interval }
import ./filling {
  depends_on, fill_at, have_same_soil, holds, horizon_at, is_found_at, is_rock, is_source, soil_at,
}
import ./numbers { Number }
import ./pits { Horizon, Pit, are_apart, can_all_be_weighed }
import ./report
import ./weighing { Sample, Weighing, stock_divisor }

// Whether `after` is `before` with the horizon at `at` cut in two. The halves may have any names.
pub spec fn is_split(before: [Horizon], after: [Horizon], at: Int) -> Bool {
  0 <= at < before.size
    and after.size == before.size + 1
    and identical(after[..at], before[..at])
    and identical(after[at + 2..], before[at + 1..])
    and after[at].depths.top == before[at].depths.top
    and after[at].depths.bottom == after[at + 1].depths.top
    and after[at + 1].depths.bottom == before[at].depths.bottom
    and after[at].measurements == before[at].measurements
    and after[at + 1].measurements == before[at].measurements
}

pub proof fn splitting_changes_no_refusal(
  before: [Horizon],
  after: [Horizon],
  at: Int,
  weighing: Weighing,
) {
  require is_split(before, after, at)
  claim are_apart(after) == are_apart(before)
  claim can_all_be_weighed(after, weighing) == can_all_be_weighed(before, weighing)
}

pub proof fn splitting_changes_no_result(
  before: Pit,
  after: Pit,
  at: Int,
  interval: Interval,
  property: Str,
) {
  require is_split(before.horizons, after.horizons, at)
    and identical(after.weighing, before.weighing)
  claim average(after, interval, property) == average(before, interval, property)
  claim stock(after, interval, property) == stock(before, interval, property)

  prove every depth: Int {
    values_at(before.horizons, depth) == values_at(after.horizons, depth)
  } by {
    splitting_keeps_values(before.horizons, after.horizons, at, depth)
  }

  same_values_give_same_results(before, after, interval, property)
}

pub proof fn order_changes_no_result(a: Pit, b: Pit, interval: Interval, property: Str) {
  require is_permutation(a.horizons, b.horizons) and identical(a.weighing, b.weighing)
  claim average(a, interval, property) == average(b, interval, property)
  claim stock(a, interval, property) == stock(b, interval, property)

  same_values_give_same_results(a, b, interval, property)
}

// The rule for filling. `middle` is any horizon of the run, and may be all of it.
pub proof fn a_run_takes_the_average(
  pit: Pit,
  weighing: Weighing,
  upper: Horizon,
  middle: Horizon,
  lower: Horizon,
) {
  require identical(pit.weighing, weighing), weighing.fill_density
  require is_soil_in(pit, upper), is_soil_in(pit, middle), is_soil_in(pit, lower)
  require upper.depths.bottom <= middle.depths.top, middle.depths.bottom <= lower.depths.top
  require every depth in upper.depths.bottom.units..lower.depths.top.units {
    filling.lacks_density(pit.horizons, weighing, depth)
  }

  claim if upper.measurements.get(weighing.density) is some(a)
      and lower.measurements.get(weighing.density) is some(b) {
    pit.filled_densities.get(middle.depths.top)?.exact() == (a.exact() + b.exact()) / 2
  }

  top = middle.depths.top.units
  if upper.measurements.has(weighing.density) and lower.measurements.has(weighing.density) {
    filling.source_gives_its_density(:above, upper, pit.horizons, weighing, top)
    filling.source_gives_its_density(:below, lower, pit.horizons, weighing, top)
  }
}

pub spec fn is_soil_in(pit: Pit, horizon: Horizon) -> Bool {
  not is_rock(horizon, pit.weighing) and any own in pit.horizons { identical(own, horizon) }
}

// So nothing is filled in a run that ends at a gap, rock, or the pit's top or bottom.
pub proof fn a_filled_density_lies_between_two_measured_ones(
  pit: Pit,
  weighing: Weighing,
  horizon: Horizon,
  filled: Number,
) {
  require identical(pit.weighing, weighing), any own in pit.horizons { identical(own, horizon) }
  require pit.filled_densities.get(horizon.depths.top) == filled

  spec top = horizon.depths.top.units
  claim weighing.fill_density and not is_rock(horizon, weighing)
  claim not horizon.measurements.has(weighing.density)
  claim any upper in pit.horizons {
    any lower in pit.horizons {
      is_source(:above, upper, pit.horizons, weighing, top)
        and is_source(:below, lower, pit.horizons, weighing, top)
        and upper.measurements.get(weighing.density) is some(a)
        and lower.measurements.get(weighing.density) is some(b)
        and min(a.exact(), b.exact()) <= filled.exact() <= max(a.exact(), b.exact())
    }
  }

  is_found_at(pit.horizons, horizon, top)
  filling.density_has_a_source(:above, pit.horizons, weighing, top)
  filling.density_has_a_source(:below, pit.horizons, weighing, top)
}

// Whether the two differ in nothing but whether they fill.
pub spec fn weigh_alike(a: Weighing, b: Weighing) -> Bool {
  a.density == b.density and a.stones == b.stones and identical(a.stocks, b.stocks)
}

pub proof fn filling_changes_no_refusal(horizons: [Horizon], a: Weighing, b: Weighing) {
  require weigh_alike(a, b)
  claim can_all_be_weighed(horizons, a) == can_all_be_weighed(horizons, b)
}

pub proof fn filling_changes_nothing_that_was_measured(
  a: Pit,
  b: Pit,
  one: Weighing,
  other: Weighing,
  interval: Interval,
  property: Str,
) {
  require identical(a.horizons, b.horizons), weigh_alike(one, other)
  require identical(a.weighing, one), identical(b.weighing, other)

  // That's the density and the stones, and any property where no density is missing.
  require property == one.density or one.stones == property or every horizon in a.horizons {
    if horizon.depths.overlaps(interval) { horizon.measurements.has(one.density) }
  }

  claim average(a, interval, property) == average(b, interval, property)
  claim stock(a, interval, property) == stock(b, interval, property)

  prove every amount: Amount {
    amount_in_pit(amount, a, interval, property) == amount_in_pit(amount, b, interval, property)
  } by {
    prove every horizon in a.horizons {
      thickness_between(horizon, interval.top.units, interval.bottom.units) == 0
        or sample_of(horizon, a, property) == sample_of(horizon, b, property)
    }
  }

  equal_amounts_give_equal_results(a, b, interval, property)
}

// Whether a horizon has data that belongs to some of the interval.
pub spec fn has_data(horizon: Horizon, pit: Pit, interval: Interval, property: Str) -> Bool {
  sample_of(horizon, pit, property) is :measured(_, _)
    and horizon.depths.top < interval.bottom
    and interval.top < horizon.depths.bottom
}

pub proof fn only_data_gives_a_value(pit: Pit, interval: Interval, property: Str) {
  claim (average(pit, interval, property).mean is not none)
    == any horizon in pit.horizons { has_data(horizon, pit, interval, property) }
}

// A gap or a missing measurement that counted as zero would pull the mean out of this range.
pub proof fn mean_is_within_the_measurements(
  pit: Pit,
  interval: Interval,
  property: Str,
  low: Int,
  high: Int,
) {
  require every horizon in pit.horizons {
    if has_data(horizon, pit, interval, property) {
      horizon.measurements.get(property) is some(value) and low <= value.exact() <= high
    }
  }

  claim if average(pit, interval, property).mean is some(mean) { low <= mean.exact() <= high }

  total_is_within(pit.horizons, pit, interval, property, low, high)
}

// No depth is counted twice, and cutting the coverage off never makes a little data look like none.
pub proof fn coverage_is_a_share(pit: Pit, interval: Interval, property: Str) {
  spec found = average(pit, interval, property)
  claim 0 <= found.coverage.exact() <= pow10(numbers.places)
  claim (found.coverage.exact() == 0) == (found.mean is none)

  thickness_counts_slices(:sampled, pit.horizons, pit, interval, property)
}

// Whether a layer is part of the thickness that's `:sampled`, or of that which is `:known`.
pub spec fn counts_as(amount: Amount, sample: Sample) -> Bool {
  sample is :measured(_, _) or (amount is :known and sample is :rock)
}

// Whether the thinnest slice below a depth, which is in units of a Distance's last place, is in a
// layer that counts.
pub spec fn is_covered(
  amount: Amount,
  horizons: [Horizon],
  pit: Pit,
  property: Str,
  depth: Int,
) -> Bool {
  any horizon in horizons {
    counts_as(amount, sample_of(horizon, pit, property))
      and horizon.depths.top.units <= depth < horizon.depths.bottom.units
  }
}

pub spec fn has_no_gap(amount: Amount, pit: Pit, interval: Interval, property: Str) -> Bool {
  every depth in interval.top.units..interval.bottom.units {
    is_covered(amount, pit.horizons, pit, property, depth)
  }
}

// Counts the slices between two depths that are covered. It adds up no horizons' thicknesses, so it
// can't share a mistake with `average` or `stock`.
pub spec fn covered_slices(
  amount: Amount,
  horizons: [Horizon],
  pit: Pit,
  property: Str,
  top: Int,
  bottom: Int,
) -> Int {
  decreases bottom - top
  claim 0 <= result <= max(0, bottom - top)
  claim (result >= bottom - top)
    == every depth in top..bottom { is_covered(amount, horizons, pit, property, depth) }

  if bottom <= top { return 0 }
  covered_slices(amount, horizons, pit, property, top, bottom - 1)
    + Int(is_covered(amount, horizons, pit, property, bottom - 1))
}

pub proof fn coverage_counts_the_sampled_slices(pit: Pit, interval: Interval, property: Str) {
  spec coverage = average(pit, interval, property).coverage.exact()
  claim is_rounded_quotient(
    coverage,
    covered_slices(:sampled, pit.horizons, pit, property, interval.top.units, interval.bottom.units)
      * pow10(numbers.places),
    interval.bottom.units - interval.top.units,
    :down,
  )
  claim (coverage == pow10(numbers.places)) == has_no_gap(:sampled, pit, interval, property)

  thickness_counts_slices(:sampled, pit.horizons, pit, interval, property)
}

// So a gap, or a missing measurement, density or stones, can't count as zero in a stock.
pub proof fn a_stock_needs_every_depth(pit: Pit, interval: Interval, property: Str) {
  claim (stock(pit, interval, property) is not none)
    == (stock_unit(pit, property) is not none and has_no_gap(:known, pit, interval, property))

  thickness_counts_slices(:known, pit.horizons, pit, interval, property)
}

pub proof fn a_stock_is_part_of_its_fine_earth(pit: Pit, interval: Interval, property: Str) {
  // Density × percent of fine earth × thickness is already in t/ha, with the places of all three.
  spec fine_earth = amount_in_pit(:weight, pit, interval, property)
  claim if stock(pit, interval, property) is some(tonnes) {
    0 <= tonnes.exact() * pow10(numbers.places + Distance.places) <= fine_earth
  }

  if stock_unit(pit, property) is some(unit) {
    most = 100 * unit.in_one_percent * pow10(numbers.places)
    total_is_within(pit.horizons, pit, interval, property, 0, most)
    if stock(pit, interval, property) is some(tonnes) {
      total = amount_in_pit(:total, pit, interval, property)
      prove 0 <= tonnes.exact()
        and tonnes.exact() * stock_divisor(unit) <= total <= most * fine_earth
      prove tonnes.exact() * pow10(numbers.places + Distance.places) <= fine_earth by { cases unit }
    }
  }
}

pub spec fn is_cut(whole: Interval, upper: Interval, lower: Interval) -> Bool {
  upper.top == whole.top and upper.bottom == lower.top and lower.bottom == whole.bottom
}

pub proof fn stocks_add_up(
  pit: Pit,
  whole: Interval,
  upper: Interval,
  lower: Interval,
  property: Str,
) {
  require is_cut(whole, upper, lower)
  claim (stock(pit, whole, property) is not none)
    == (stock(pit, upper, property) is not none and stock(pit, lower, property) is not none)

  // Before it's cut off, a stock is this total over a divisor that depends on just its unit.
  claim amount_in_pit(:total, pit, whole, property)
    == amount_in_pit(:total, pit, upper, property) + amount_in_pit(:total, pit, lower, property)

  // Cutting the three off leaves them within one unit of the last place.
  claim if stock(pit, whole, property) is some(sum)
      and stock(pit, upper, property) is some(a)
      and stock(pit, lower, property) is some(b) {
    -1 <= sum.exact() - a.exact() - b.exact() <= 1
  }

  cutting_keeps_amount(:known, pit.horizons, pit, whole, upper, lower, property)
  cutting_keeps_amount(:total, pit.horizons, pit, whole, upper, lower, property)
  thickness_counts_slices(:known, pit.horizons, pit, lower, property)
}

// However few digits are printed, they don't hide a gap, or hide or invent data.
pub proof fn printing_hides_nothing(pit: Pit, name: Str, row: Row, layout: report.Layout) {
  require row.average == average(pit, row.interval, row.property)

  spec mean = report.row_cells(name, row, layout)[4]
  spec coverage = report.row_cells(name, row, layout)[5]
  spec has_no_data = not any horizon in pit.horizons {
    has_data(horizon, pit, row.interval, row.property)
  }

  claim (mean == "") == has_no_data
  claim (coverage == "0") == has_no_data
  claim (coverage == "1") == has_no_gap(:sampled, pit, row.interval, row.property)

  only_data_gives_a_value(pit, row.interval, row.property)
  coverage_is_a_share(pit, row.interval, row.property)
  coverage_counts_the_sampled_slices(pit, row.interval, row.property)
  numbers.only_one_rounds_down_to_one(row.average.coverage, layout.digits)
}
