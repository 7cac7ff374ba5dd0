// Lemmas about the sums that every result is made from. Nothing here is compiled.
part of laws

proof fn thickness_counts_slices(
  amount: Amount,
  horizons: [Horizon],
  pit: Pit,
  interval: Interval,
  property: Str,
) {
  require are_apart(horizons), amount is :sampled | :known
  claim amount_in_horizons(amount, horizons, pit, interval, property)
    == covered_slices(amount, horizons, pit, property, interval.top.units, interval.bottom.units)

  if horizons.size > 0 {
    thickness_counts_slices(amount, horizons[..horizons.size - 1], pit, interval, property)
    last_horizon_adds_its_slices(
      amount, horizons, pit, property, interval.top.units, interval.bottom.units,
    )
  }
}

proof fn last_horizon_adds_its_slices(
  amount: Amount,
  horizons: [Horizon],
  pit: Pit,
  property: Str,
  top: Int,
  bottom: Int,
) {
  require are_apart(horizons), horizons.size > 0
  decreases bottom - top

  spec last = horizons[horizons.size - 1]
  claim covered_slices(amount, horizons, pit, property, top, bottom)
    == covered_slices(amount, horizons[..horizons.size - 1], pit, property, top, bottom)
      + if counts_as(amount, sample_of(last, pit, property)) {
        thickness_between(last, top, bottom)
      } else {
        0
      }

  if top < bottom {
    last_horizon_adds_its_slices(amount, horizons, pit, property, top, bottom - 1)
  }
}

proof fn total_is_within(
  horizons: [Horizon],
  pit: Pit,
  interval: Interval,
  property: Str,
  low: Int,
  high: Int,
) {
  require every horizon in horizons {
    if has_data(horizon, pit, interval, property) {
      horizon.measurements.get(property) is some(value) and low <= value.exact() <= high
    }
  }

  require can_all_be_weighed(horizons, pit.weighing)

  spec weight = amount_in_horizons(:weight, horizons, pit, interval, property)
  spec total = amount_in_horizons(:total, horizons, pit, interval, property)
  claim low * weight <= total <= high * weight

  if horizons.size > 0 {
    total_is_within(horizons[..horizons.size - 1], pit, interval, property, low, high)
  }
}

proof fn cutting_keeps_amount(
  amount: Amount,
  horizons: [Horizon],
  pit: Pit,
  whole: Interval,
  upper: Interval,
  lower: Interval,
  property: Str,
) {
  require is_cut(whole, upper, lower)
  claim amount_in_horizons(amount, horizons, pit, whole, property)
    == amount_in_horizons(amount, horizons, pit, upper, property)
      + amount_in_horizons(amount, horizons, pit, lower, property)

  if horizons.last() is some(last) {
    others = horizons[..horizons.size - 1]
    cutting_keeps_amount(amount, others, pit, whole, upper, lower, property)
    above = thickness_between(last, upper.top.units, upper.bottom.units)
    below = thickness_between(last, lower.top.units, lower.bottom.units)
    prove thickness_between(last, whole.top.units, whole.bottom.units) == above + below
  }
}

proof fn equal_amounts_give_equal_results(a: Pit, b: Pit, interval: Interval, property: Str) {
  require stock_unit(a, property) == stock_unit(b, property)
  require every amount: Amount {
    amount is :known
      or amount_in_pit(amount, a, interval, property)
        == amount_in_pit(amount, b, interval, property)
  }

  claim average(a, interval, property) == average(b, interval, property)
  claim if amount_in_pit(:known, a, interval, property)
      == amount_in_pit(:known, b, interval, property) {
    stock(a, interval, property) == stock(b, interval, property)
  }

  first = average(a, interval, property)
  second = average(b, interval, property)
  if first.mean is some(x) and second.mean is some(y) {
    total = amount_in_pit(:total, a, interval, property)
    quotient_is_unique(x, y, total, amount_in_pit(:weight, a, interval, property))
  }

  if stock(a, interval, property) is some(x)
      and stock(b, interval, property) is some(y)
      and stock_unit(a, property) is some(unit) {
    quotient_is_unique(x, y, amount_in_pit(:total, a, interval, property), stock_divisor(unit))
  }
}

proof fn quotient_is_unique(a: Number, b: Number, dividend: Int, divisor: Int) {
  require is_rounded_quotient(a.exact(), dividend, divisor, :down)
  require is_rounded_quotient(b.exact(), dividend, divisor, :down)
  claim a == b

  a.units.equals_by_value(b.units)
}
