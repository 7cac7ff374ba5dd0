// Rules that follow from what `average` claims. Nothing here is compiled.
import big { is_rounded_quotient }
import ./averages {
  Amount, Row, amount_in_horizons, amount_in_layer, amount_in_pit, average, sample_of,
  thickness_between,
}
import ./depths { Interval }
import ./numbers { Number }
import ./pits { Horizon, Pit, are_apart }
import ./report
import ./weighing { Weighing }

// Whether `after` is `before` with the horizon at `at` cut in two. The halves may have any names.
pub spec fn is_split(before: [Horizon], after: [Horizon], at: Int) -> Bool {
  0 <= at < before.size
    and after.size == before.size + 1
    and identical(after[..at], before[..at])
    and identical(after[at + 2..], before[at + 1..])
    and after[at].depths.top == before[at].depths.top
    and after[at].depths.bottom == after[at + 1].depths.top
    and after[at + 1].depths.bottom == before[at].depths.bottom
    and after[at].measurements == before[at].measurements
    and after[at + 1].measurements == before[at].measurements
}

pub proof fn splitting_changes_no_refusal(before: [Horizon], after: [Horizon], at: Int) {
  require is_split(before, after, at)
  claim are_apart(after) == are_apart(before)
}

pub proof fn splitting_changes_no_average(
  before: Pit,
  after: Pit,
  at: Int,
  interval: Interval,
  property: Str,
) {
  require is_split(before.horizons, after.horizons, at) and after.weighing == before.weighing
  claim average(after, interval, property) == average(before, interval, property)

  prove every amount: Amount {
    amount_in_pit(amount, before, interval, property)
      == amount_in_pit(amount, after, interval, property)
  } by {
    splitting_keeps_amount(
      amount, before.horizons, after.horizons, at, before.weighing, interval, property,
    )
  }

  equal_totals_give_equal_averages(before, after, interval, property)
}

pub proof fn order_changes_no_average(a: Pit, b: Pit, interval: Interval, property: Str) {
  require is_permutation(a.horizons, b.horizons) and a.weighing == b.weighing
  claim average(a, interval, property) == average(b, interval, property)

  equal_totals_give_equal_averages(a, b, interval, property)
}

// Whether a horizon has data that belongs to some of the interval.
pub spec fn has_data(
  horizon: Horizon,
  weighing: Weighing?,
  interval: Interval,
  property: Str,
) -> Bool {
  sample_of(horizon, weighing, property) is :measured(_, _)
    and horizon.depths.top < interval.bottom
    and interval.top < horizon.depths.bottom
}

pub proof fn only_data_gives_a_value(pit: Pit, interval: Interval, property: Str) {
  claim (average(pit, interval, property).mean is not none)
    == any horizon in pit.horizons { has_data(horizon, pit.weighing, interval, property) }
}

// A gap or a missing measurement that counted as zero would pull the mean out of this range.
pub proof fn mean_is_within_the_measurements(
  pit: Pit,
  interval: Interval,
  property: Str,
  low: Int,
  high: Int,
) {
  require every horizon in pit.horizons {
    if has_data(horizon, pit.weighing, interval, property) {
      horizon.measurements.get(property) is some(value) and low <= value.exact() <= high
    }
  }

  claim if average(pit, interval, property).mean is some(mean) { low <= mean.exact() <= high }

  total_is_within(pit.horizons, pit.weighing, interval, property, low, high)
}

// No depth is counted twice, and cutting the coverage off never makes a little data look like none.
pub proof fn coverage_is_a_share(pit: Pit, interval: Interval, property: Str) {
  spec found = average(pit, interval, property)
  claim 0 <= found.coverage.exact() <= pow10(numbers.places)
  claim (found.coverage.exact() == 0) == (found.mean is none)

  horizons_fit_between(pit.horizons, interval.top.units, interval.bottom.units)
}

// Whether the thinnest slice below a depth, which is in units of a Distance's last place, has data.
pub spec fn is_sampled(
  horizons: [Horizon],
  weighing: Weighing?,
  property: Str,
  depth: Int,
) -> Bool {
  any horizon in horizons {
    sample_of(horizon, weighing, property) is :measured(_, _)
      and horizon.depths.top.units <= depth < horizon.depths.bottom.units
  }
}

pub spec fn has_no_gap(
  horizons: [Horizon],
  weighing: Weighing?,
  interval: Interval,
  property: Str,
) -> Bool {
  every depth in interval.top.units..interval.bottom.units {
    is_sampled(horizons, weighing, property, depth)
  }
}

// Counts the slices between two depths that have data. It adds up no horizons' thicknesses, so it
// can't share a mistake with `average`.
pub spec fn sampled_slices(
  horizons: [Horizon],
  weighing: Weighing?,
  property: Str,
  top: Int,
  bottom: Int,
) -> Int {
  decreases bottom - top
  claim 0 <= result <= max(0, bottom - top)
  claim (result >= bottom - top)
    == every depth in top..bottom { is_sampled(horizons, weighing, property, depth) }

  if bottom <= top { return 0 }
  sampled_slices(horizons, weighing, property, top, bottom - 1)
    + Int(is_sampled(horizons, weighing, property, bottom - 1))
}

pub proof fn coverage_counts_the_sampled_slices(pit: Pit, interval: Interval, property: Str) {
  spec coverage = average(pit, interval, property).coverage.exact()
  claim is_rounded_quotient(
    coverage,
    sampled_slices(pit.horizons, pit.weighing, property, interval.top.units, interval.bottom.units)
      * pow10(numbers.places),
    interval.bottom.units - interval.top.units,
    :down,
  )
  claim (coverage == pow10(numbers.places))
    == has_no_gap(pit.horizons, pit.weighing, interval, property)

  weight_counts_slices(pit.horizons, pit.weighing, interval, property)
}

// However few digits are printed, they don't hide a gap, or hide or invent data.
pub proof fn printing_hides_nothing(pit: Pit, name: Str, row: Row, layout: report.Layout) {
  require row.average == average(pit, row.interval, row.property)

  spec mean = report.row_cells(name, row, layout)[4]
  spec coverage = report.row_cells(name, row, layout)[5]
  spec has_no_data = not any horizon in pit.horizons {
    has_data(horizon, pit.weighing, row.interval, row.property)
  }

  claim (mean == "") == has_no_data
  claim (coverage == "0") == has_no_data
  claim (coverage == "1") == has_no_gap(pit.horizons, pit.weighing, row.interval, row.property)

  only_data_gives_a_value(pit, row.interval, row.property)
  coverage_is_a_share(pit, row.interval, row.property)
  coverage_counts_the_sampled_slices(pit, row.interval, row.property)
  numbers.only_one_rounds_down_to_one(row.average.coverage, layout.digits)
}

proof fn weight_counts_slices(
  horizons: [Horizon],
  weighing: Weighing?,
  interval: Interval,
  property: Str,
) {
  require are_apart(horizons)
  claim amount_in_horizons(:sampled, horizons, weighing, interval, property)
    == sampled_slices(horizons, weighing, property, interval.top.units, interval.bottom.units)

  if horizons.size > 0 {
    weight_counts_slices(horizons[..horizons.size - 1], weighing, interval, property)
    last_horizon_adds_its_slices(
      horizons, weighing, property, interval.top.units, interval.bottom.units,
    )
  }
}

proof fn last_horizon_adds_its_slices(
  horizons: [Horizon],
  weighing: Weighing?,
  property: Str,
  top: Int,
  bottom: Int,
) {
  require are_apart(horizons), horizons.size > 0
  decreases bottom - top

  spec last = horizons[horizons.size - 1]
  claim sampled_slices(horizons, weighing, property, top, bottom)
    == sampled_slices(horizons[..horizons.size - 1], weighing, property, top, bottom)
      + if sample_of(last, weighing, property) is :measured(_, _) {
        thickness_between(last, top, bottom)
      } else {
        0
      }

  if top < bottom {
    last_horizon_adds_its_slices(horizons, weighing, property, top, bottom - 1)
  }
}

proof fn total_is_within(
  horizons: [Horizon],
  weighing: Weighing?,
  interval: Interval,
  property: Str,
  low: Int,
  high: Int,
) {
  require every horizon in horizons {
    if has_data(horizon, weighing, interval, property) {
      horizon.measurements.get(property) is some(value) and low <= value.exact() <= high
    }
  }

  require pits.can_all_be_weighed(horizons, weighing)

  spec weight = amount_in_horizons(:weight, horizons, weighing, interval, property)
  spec total = amount_in_horizons(:total, horizons, weighing, interval, property)
  claim low * weight <= total <= high * weight

  if horizons.size > 0 {
    total_is_within(horizons[..horizons.size - 1], weighing, interval, property, low, high)
  }
}

spec fn total_between(horizons: [Horizon], top: Int, bottom: Int) -> Int {
  horizons.sum(horizon => thickness_between(horizon, top, bottom))
}

// The other horizons lie either above the last one or below it, so each side is a smaller case.
proof fn horizons_fit_between(horizons: [Horizon], top: Int, bottom: Int) {
  require are_apart(horizons)
  claim total_between(horizons, top, bottom) <= max(0, bottom - top)

  if horizons.last() is some(last) {
    others = horizons[..horizons.size - 1]
    above = min(bottom, last.depths.top.units)
    below = max(top, last.depths.bottom.units)
    horizons_fit_between(others, top, above)
    horizons_fit_between(others, below, bottom)

    // No other horizon has any thickness where the last one is.
    prove every other in others {
      thickness_between(other, top, bottom)
        == thickness_between(other, top, above) + thickness_between(other, below, bottom)
    }

    prove total_between(others, top, bottom)
      == total_between(others, top, above) + total_between(others, below, bottom)
  }
}

proof fn splitting_keeps_amount(
  amount: Amount,
  before: [Horizon],
  after: [Horizon],
  at: Int,
  weighing: Weighing?,
  interval: Interval,
  property: Str,
) {
  require is_split(before, after, at)
  claim amount_in_horizons(amount, after, weighing, interval, property)
    == amount_in_horizons(amount, before, weighing, interval, property)

  prove identical(before, before[..at] + [before[at]] + before[at + 1..])
  prove identical(after, before[..at] + [after[at], after[at + 1]] + before[at + 1..])
}

pub proof fn equal_totals_give_equal_averages(a: Pit, b: Pit, interval: Interval, property: Str) {
  require every amount: Amount {
    amount_in_pit(amount, a, interval, property) == amount_in_pit(amount, b, interval, property)
  }

  claim average(a, interval, property) == average(b, interval, property)

  first = average(a, interval, property)
  second = average(b, interval, property)
  quotient_is_unique(
    first.coverage,
    second.coverage,
    amount_in_pit(:sampled, a, interval, property) * pow10(numbers.places),
    interval.bottom.units - interval.top.units,
  )
  if first.mean is some(x) and second.mean is some(y) {
    total = amount_in_pit(:total, a, interval, property)
    quotient_is_unique(x, y, total, amount_in_pit(:weight, a, interval, property))
  }
}

proof fn quotient_is_unique(a: Number, b: Number, dividend: Int, divisor: Int) {
  require is_rounded_quotient(a.exact(), dividend, divisor, :down)
  require is_rounded_quotient(b.exact(), dividend, divisor, :down)
  claim a == b

  a.units.equals_by_value(b.units)
}
