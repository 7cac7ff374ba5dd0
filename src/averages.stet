// Puts a pit's measurements on other depth intervals, by thickness-weighted averaging.
import big { is_rounded_quotient }
import ./depths { Distance, Interval }
import ./numbers { Number }
import ./pits { Horizon, Pit }

// Both numbers are exact up to their last place, and are cut off there.
pub data Average {
  mean: Number?,     // over the part of the interval that had data, or none if no part did
  coverage: Number,  // the share of the interval that had data, from 0 to 1
}

pub data Row { interval: Interval, property: Text, average: Average }

// Returns a row for each property in the first interval, then for each in the second, and so on.
pub fn harmonize(pit: Pit, intervals: [Interval], properties: [Text]) -> List<Row> {
  claim result.size == intervals.size * properties.size
  claim every row in result { row.average == average(pit, row.interval, row.property) }

  // Each interval and property has a row of its own, in order.
  claim every i, interval in intervals {
    every j, property in properties {
      row = result[i * properties.size + j]
      row.interval == interval and row.property == property
    }
  }

  intervals.flat_map(interval => {
    properties.map(property => Row {
      interval,
      property,
      average: average(pit, interval, property),
    })
  })
}

pub fn average(pit: Pit, interval: Interval, property: Str) -> Average {
  spec weight = total_weight(pit.horizons, interval, property)
  spec total = weighted_total(pit.horizons, interval, property)

  claim (result.mean is none) == (weight == 0)
  claim if result.mean is some(mean) { is_rounded_quotient(mean.exact(), total, weight, :down) }
  claim is_rounded_quotient(
    result.coverage.exact(),
    weight * pow10(numbers.places),
    interval.bottom.units - interval.top.units,
    :down,
  )

  var sampled: Distance = 0, sum = Number.whole(0)
  for at, horizon in pit.horizons {
    invariant sampled.units == total_weight(pit.horizons[..at], interval, property) >= 0
    invariant sum.exact() == weighted_total(pit.horizons[..at], interval, property)

    if not horizon.depths.overlaps(interval) { continue }
    value = horizon.measurements.get(property) else continue
    inside = horizon.depths.shared_thickness(interval)
    sampled += inside
    sum = sum.plus(value.times(inside.units))
  }

  Average {
    mean: if sampled > 0 { sum.divided_by(sampled.units) } else { none },
    coverage: Number.whole(sampled.units).divided_by(interval.thickness().units),
  }
}

// The claims are written in these terms. They share no arithmetic with the code.

// How much of a horizon lies between two depths, all in units of a Distance's last place.
pub spec fn thickness_between(horizon: Horizon, top: Int, bottom: Int) -> Int {
  max(0, min(horizon.depths.bottom.units, bottom) - max(horizon.depths.top.units, top))
}

pub spec fn weight_of(horizon: Horizon, interval: Interval, property: Str) -> Int {
  if horizon.measurements.has(property) {
    thickness_between(horizon, interval.top.units, interval.bottom.units)
  } else {
    0
  }
}

pub spec fn weighted_value(horizon: Horizon, interval: Interval, property: Str) -> Int {
  value = horizon.measurements.get(property) else return 0
  value.exact() * weight_of(horizon, interval, property)
}

pub spec fn total_weight(horizons: [Horizon], interval: Interval, property: Str) -> Int {
  horizons.sum(horizon => weight_of(horizon, interval, property))
}

pub spec fn weighted_total(horizons: [Horizon], interval: Interval, property: Str) -> Int {
  horizons.sum(horizon => weighted_value(horizon, interval, property))
}
