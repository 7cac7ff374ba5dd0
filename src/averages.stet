// Puts a pit's measurements on other depth intervals, weighted by thickness or by mass.
import big { is_rounded_quotient }
import ./depths { Distance, Interval }
import ./numbers { Number }
import ./pits { Horizon, Pit }
import ./weighing {
  Sample, Unit, Weighing, by_mass, by_thickness, can_be_weighed, stock_divisor, stones_among,
}

// Both numbers are exact up to their last place, and are cut off there.
pub data Average {
  mean: Number?,     // over the part of the interval that had data, or none if no part did
  coverage: Number,  // the share of the interval that had data, from 0 to 1
}

pub data Row { interval: Interval, property: Text, average: Average, stock: Number? = none }

// Returns a row for each property in the first interval, then for each in the second, and so on.
pub fn harmonize(pit: Pit, intervals: [Interval], properties: [Text]) -> List<Row> {
  claim result.size == intervals.size * properties.size
  claim every row in result { row.average == average(pit, row.interval, row.property) }
  claim every row in result { row.stock == stock(pit, row.interval, row.property) }

  // Each interval and property has a row of its own, in order.
  claim every i, interval in intervals {
    every j, property in properties {
      row = result[i * properties.size + j]
      row.interval == interval and row.property == property
    }
  }

  intervals.flat_map(interval => {
    properties.map(property => Row {
      interval,
      property,
      average: average(pit, interval, property),
      stock: stock(pit, interval, property),
    })
  })
}

pub fn average(pit: Pit, interval: Interval, property: Str) -> Average {
  spec sampled = amount_in_pit(:sampled, pit, interval, property)
  spec weight = amount_in_pit(:weight, pit, interval, property)
  spec total = amount_in_pit(:total, pit, interval, property)

  claim (result.mean is none) == (sampled == 0)
  claim if result.mean is some(mean) { is_rounded_quotient(mean.exact(), total, weight, :down) }
  claim is_rounded_quotient(
    result.coverage.exact(),
    sampled * pow10(numbers.places),
    interval.bottom.units - interval.top.units,
    :down,
  )

  sums = Sums.of(pit, interval, property)
  Average {
    mean: if sums.sampled > 0 { sums.total.divided_by_big(sums.weight) } else { none },
    coverage: Number.whole(sums.sampled.units).divided_by(interval.thickness().units),
  }
}

// Returns the stock in t/ha, taking depths as centimeters, and cut off as a mean is. Returns none
// unless the pit's weighing asks for it, and every depth in the interval has data or is rock.
pub fn stock(pit: Pit, interval: Interval, property: Str) -> Number? {
  spec known = amount_in_pit(:known, pit, interval, property)
  spec total = amount_in_pit(:total, pit, interval, property)

  claim (result is not none)
    == (stock_unit(pit, property) is not none
      and known == interval.bottom.units - interval.top.units)
  claim if result is some(tonnes) and stock_unit(pit, property) is some(unit) {
    is_rounded_quotient(tonnes.exact(), total, stock_divisor(unit), :down)
  }

  some(weighing) = pit.weighing else return none
  unit = try weighing.stocks.get(property)
  sums = Sums.of(pit, interval, property)
  if sums.sampled + sums.rock != interval.thickness() { return none }
  unit.tonnes_per_hectare(sums.total)
}

// What the horizons add up to inside one interval, for one property. Nothing here is rounded.
type Sums {
  rock: Distance,       // the thickness of rock
  sampled: Distance,    // the thickness that had data
  weight: big.Integer,  // the same, or else its mass
  total: Number,        // each measurement times its weight
}

fn Sums.of(pit: Pit, interval: Interval, property: Str) -> Sums {
  claim result.are_of(pit.horizons, pit, interval, property)

  var sums = Sums { rock: 0, sampled: 0, weight: big.Integer.from_int(0), total: Number.whole(0) }
  for at, horizon in pit.horizons {
    invariant sums.are_of(pit.horizons[..at], pit, interval, property)

    proof data_has_weight(horizon, pit, property)
    if horizon.depths.overlaps(interval) {
      sums.add(horizon, horizon.depths.shared_thickness(interval), pit, property)
    }
  }

  sums
}

fn Sums.add(edit self, horizon: Horizon, inside: Distance, pit: Pit, property: Str) {
  spec sample = sample_of(horizon, pit, property)
  spec before = old self
  claim @sampled.units == before.sampled.units + amount_in_layer(:sampled, sample, inside.units)
  claim @sampled.units + @rock.units
    == before.sampled.units + before.rock.units + amount_in_layer(:known, sample, inside.units)
  claim @weight.value() == before.weight.value() + amount_in_layer(:weight, sample, inside.units)
  claim @total.exact() == before.total.exact() + amount_in_layer(:total, sample, inside.units)

  if pit.weighing is some(own) and own.is_rock(horizon.measurements) {
    @rock += inside
    return
  }

  value = horizon.measurements.get(property) else return
  if pit.weighing is some(own) and own.applies_to(property) {
    density = horizon.measurements.get(own.density)
      else pit.filled_densities.get(horizon.depths.top)
      else return
    fine_earth = own.fine_earth(density, horizon.measurements) else return
    prove sample is :measured(exact, weight)
      and exact == value.exact()
      and weight == fine_earth.value()
    mass = fine_earth.mul_int(inside.units)
    @weight = @weight.add(mass)
    @total = @total.plus(value.times_big(mass))
  } else {
    @weight = @weight.add_int(inside.units)
    @total = @total.plus(value.times(inside.units))
  }

  @sampled += inside
}

// The claims are written in these terms. They share no arithmetic with the code.

// How much of a horizon lies between two depths, all in units of a Distance's last place.
pub spec fn thickness_between(horizon: Horizon, top: Int, bottom: Int) -> Int {
  max(0, min(horizon.depths.bottom.units, bottom) - max(horizon.depths.top.units, top))
}

pub spec fn sample_of(horizon: Horizon, pit: Pit, property: Str) -> Sample {
  value = horizon.measurements.get(property)
  own = pit.weighing else return by_thickness(value)
  density = horizon.measurements.get(own.density) else pit.filled_densities.get(horizon.depths.top)
  by_mass(value, density, stones_among(horizon.measurements, own), own, property)
}

// A horizon that has data always has some fine earth, so a mean never divides by 0.
pub proof fn data_has_weight(horizon: Horizon, pit: Pit, property: Str) {
  require if pit.weighing is some(own) { can_be_weighed(horizon.measurements, own) }
  claim if sample_of(horizon, pit, property) is :measured(_, weight) { weight >= 1 }
}

// Every result is made from these, and each of them is a sum over the layers.
pub type Amount =
  | sampled  // the thickness that has data
  | known    // the thickness that has data or is rock
  | weight
  | total  // of each value times its weight

pub spec fn amount_in_layer(amount: Amount, sample: Sample, thickness: Int) -> Int {
  if sample is :rock and amount is :known { return thickness }
  :measured(value, weight) = sample else return 0
  match amount {
    :sampled | :known => thickness
    :weight => weight * thickness
    :total => value * weight * thickness
  }
}

pub spec fn amount_in_horizons(
  amount: Amount,
  horizons: [Horizon],
  pit: Pit,
  interval: Interval,
  property: Str,
) -> Int {
  horizons.sum(
    horizon => amount_in_layer(
      amount,
      sample_of(horizon, pit, property),
      thickness_between(horizon, interval.top.units, interval.bottom.units),
    )
  )
}

pub spec fn amount_in_pit(amount: Amount, pit: Pit, interval: Interval, property: Str) -> Int {
  amount_in_horizons(amount, pit.horizons, pit, interval, property)
}

pub spec fn stock_unit(pit: Pit, property: Str) -> Unit? { (try pit.weighing).stocks.get(property) }

spec fn Sums.are_of(
  self,
  horizons: [Horizon],
  pit: Pit,
  interval: Interval,
  property: Str,
) -> Bool {
  @sampled.units == amount_in_horizons(:sampled, horizons, pit, interval, property)
    and @sampled.units + @rock.units
      == amount_in_horizons(:known, horizons, pit, interval, property)
    and @weight.value() == amount_in_horizons(:weight, horizons, pit, interval, property)
    and @total.exact() == amount_in_horizons(:total, horizons, pit, interval, property)
    and 0 <= @sampled.units <= @weight.value()
    and (@sampled == 0) == (@weight.value() == 0)
}
