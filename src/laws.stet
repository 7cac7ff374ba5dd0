// Rules that follow from what `average` claims. Nothing here is compiled.
import big { is_rounded_quotient }
import ./averages { average, total_weight, weight_of, weighted_total, weighted_value }
import ./depths { Interval }
import ./numbers { Number }
import ./pits { Horizon, Pit, are_apart }

// Whether `after` is `before` with the horizon at `at` cut in two. The halves may have any names.
pub spec fn is_split(before: [Horizon], after: [Horizon], at: Int) -> Bool {
  0 <= at < before.size
    and after.size == before.size + 1
    and identical(after[..at], before[..at])
    and identical(after[at + 2..], before[at + 1..])
    and after[at].depths.top == before[at].depths.top
    and after[at].depths.bottom == after[at + 1].depths.top
    and after[at + 1].depths.bottom == before[at].depths.bottom
    and after[at].measurements == before[at].measurements
    and after[at + 1].measurements == before[at].measurements
}

pub proof fn splitting_changes_no_refusal(before: [Horizon], after: [Horizon], at: Int) {
  require is_split(before, after, at)
  claim are_apart(after) == are_apart(before)
}

pub proof fn splitting_changes_no_average(
  before: Pit,
  after: Pit,
  at: Int,
  interval: Interval,
  property: Str,
) {
  require is_split(before.horizons, after.horizons, at)
  claim average(after, interval, property) == average(before, interval, property)

  splitting_keeps_totals(before.horizons, after.horizons, at, interval, property)
  equal_totals_give_equal_averages(before, after, interval, property)
}

pub proof fn order_changes_no_average(a: Pit, b: Pit, interval: Interval, property: Str) {
  require is_permutation(a.horizons, b.horizons)
  claim average(a, interval, property) == average(b, interval, property)

  equal_totals_give_equal_averages(a, b, interval, property)
}

proof fn splitting_keeps_totals(
  before: [Horizon],
  after: [Horizon],
  at: Int,
  interval: Interval,
  property: Str,
) {
  require is_split(before, after, at)
  claim total_weight(after, interval, property) == total_weight(before, interval, property)
  claim weighted_total(after, interval, property) == weighted_total(before, interval, property)

  prove weight_of(before[at], interval, property)
    == weight_of(after[at], interval, property) + weight_of(after[at + 1], interval, property)
  prove weighted_value(before[at], interval, property)
    == weighted_value(after[at], interval, property)
      + weighted_value(after[at + 1], interval, property)
  prove identical(before, before[..at] + [before[at]] + before[at + 1..])
  prove identical(after, before[..at] + [after[at], after[at + 1]] + before[at + 1..])
}

proof fn equal_totals_give_equal_averages(a: Pit, b: Pit, interval: Interval, property: Str) {
  require total_weight(a.horizons, interval, property)
    == total_weight(b.horizons, interval, property)
  require weighted_total(a.horizons, interval, property)
    == weighted_total(b.horizons, interval, property)
  claim average(a, interval, property) == average(b, interval, property)

  first = average(a, interval, property)
  second = average(b, interval, property)
  weight = total_weight(a.horizons, interval, property)
  quotient_is_unique(
    first.coverage,
    second.coverage,
    weight * pow10(numbers.places),
    interval.bottom.units - interval.top.units,
  )
  if first.mean is some(x) and second.mean is some(y) {
    quotient_is_unique(x, y, weighted_total(a.horizons, interval, property), weight)
  }
}

proof fn quotient_is_unique(a: Number, b: Number, dividend: Int, divisor: Int) {
  require is_rounded_quotient(a.exact(), dividend, divisor, :down)
  require is_rounded_quotient(b.exact(), dividend, divisor, :down)
  claim a == b

  prove a.exact() == b.exact()

  a.units.equals_by_value(b.units)
}
