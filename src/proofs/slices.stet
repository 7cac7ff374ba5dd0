// A pit's results depend on just what it has at each depth. Nothing here is compiled.
part of laws

pub spec fn is_rock_at(pit: Pit, depth: Int) -> Bool {
  horizon_at(pit.horizons, depth) is some(horizon) and is_rock(horizon, pit.weighing)
}

pub proof fn same_soil_gives_same_results(a: Pit, b: Pit, interval: Interval, property: Str) {
  require identical(a.weighing, b.weighing)
  require have_same_soil(a.horizons, b.horizons, a.weighing, property)

  spec have_same_rock = every depth: Int { is_rock_at(a, depth) == is_rock_at(b, depth) }
  claim average(a, interval, property) == average(b, interval, property)
  claim if have_same_rock { stock(a, interval, property) == stock(b, interval, property) }

  prove every amount: Amount {
    if amount is not :known or have_same_rock {
      amount_in_pit(amount, a, interval, property) == amount_in_pit(amount, b, interval, property)
    }
  } by {
    same_soil_gives_same_amount(amount, a, b, property, interval.top.units, interval.bottom.units)
  }

  equal_amounts_give_equal_results(a, b, interval, property)
}

spec fn values_at(horizons: [Horizon], depth: Int) -> Map<Text, Number>? {
  horizon_at(horizons, depth)?.measurements
}

proof fn same_values_give_same_results(a: Pit, b: Pit, interval: Interval, property: Str) {
  require identical(a.weighing, b.weighing)
  require every depth: Int { values_at(a.horizons, depth) == values_at(b.horizons, depth) }
  claim average(a, interval, property) == average(b, interval, property)
  claim stock(a, interval, property) == stock(b, interval, property)

  prove every depth: Int {
    is_rock_at(a, depth) == is_rock_at(b, depth)
      and soil_at(a.horizons, a.weighing, depth) == soil_at(b.horizons, a.weighing, depth)
  }

  same_soil_gives_same_results(a, b, interval, property)
}

proof fn splitting_keeps_values(before: [Horizon], after: [Horizon], at: Int, depth: Int) {
  require is_split(before, after, at), are_apart(before), are_apart(after)
  claim values_at(before, depth) == values_at(after, depth)

  if before.find_where(horizon => holds(horizon, depth)) is some(i) {
    j = if i < at or (i == at and holds(after[at], depth)) { i } else { i + 1 }
    prove holds(after[j], depth) and after[j].measurements == before[i].measurements
  }
}

spec fn sample_at(horizons: [Horizon], pit: Pit, property: Str, depth: Int) -> Sample {
  horizon = horizon_at(horizons, depth) else return :no_data
  sample_of(horizon, pit, property)
}

spec fn amount_between(
  amount: Amount,
  horizons: [Horizon],
  pit: Pit,
  property: Str,
  top: Int,
  bottom: Int,
) -> Int {
  horizons.sum(
    horizon => amount_in_layer(
      amount,
      sample_of(horizon, pit, property),
      thickness_between(horizon, top, bottom),
    )
  )
}

proof fn same_soil_gives_same_amount(
  amount: Amount,
  a: Pit,
  b: Pit,
  property: Str,
  top: Int,
  bottom: Int,
) {
  require identical(a.weighing, b.weighing)
  require have_same_soil(a.horizons, b.horizons, a.weighing, property)
  require amount is not :known
    or every depth in top..bottom { is_rock_at(a, depth) == is_rock_at(b, depth) }
  require top <= bottom
  claim amount_between(amount, a.horizons, a, property, top, bottom)
    == amount_between(amount, b.horizons, b, property, top, bottom)
  decreases bottom - top

  if top < bottom {
    same_soil_gives_same_amount(amount, a, b, property, top, bottom - 1)
    last_slice_adds_its_amount(amount, a.horizons, a, property, top, bottom)
    last_slice_adds_its_amount(amount, b.horizons, b, property, top, bottom)
    same_soil_gives_same_sample(a, b, property, bottom - 1)
  }
}

proof fn last_slice_adds_its_amount(
  amount: Amount,
  horizons: [Horizon],
  pit: Pit,
  property: Str,
  top: Int,
  bottom: Int,
) {
  require are_apart(horizons), top < bottom
  claim amount_between(amount, horizons, pit, property, top, bottom)
    == amount_between(amount, horizons, pit, property, top, bottom - 1)
      + amount_in_layer(amount, sample_at(horizons, pit, property, bottom - 1), 1)

  if horizons.last() is some(last) {
    others = horizons[..horizons.size - 1]
    last_slice_adds_its_amount(amount, others, pit, property, top, bottom)
    above = thickness_between(last, top, bottom - 1)
    prove thickness_between(last, top, bottom) == above + Int(holds(last, bottom - 1))
  }
}

proof fn same_soil_gives_same_sample(a: Pit, b: Pit, property: Str, depth: Int) {
  require identical(a.weighing, b.weighing)
  require have_same_soil(a.horizons, b.horizons, a.weighing, property)

  spec first = sample_at(a.horizons, a, property, depth)
  spec second = sample_at(b.horizons, b, property, depth)
  claim (first is :rock) == is_rock_at(a, depth) and (second is :rock) == is_rock_at(b, depth)
  claim first == second or (first is not :measured(_, _) and second is not :measured(_, _))

  prove every name: Text {
    if depends_on(property, a.weighing, name) {
      soil_at(a.horizons, a.weighing, depth)?.get(name)
        == soil_at(b.horizons, a.weighing, depth)?.get(name)
    }
  }

  if soil_at(a.horizons, a.weighing, depth)?.get(property) is not none
      and horizon_at(a.horizons, depth) is some(x)
      and horizon_at(b.horizons, depth) is some(y) {
    if a.weighing is some(weighing) {
      filling.same_soil_has_same_fill(a.horizons, b.horizons, weighing, property, depth)
      is_filled_throughout(a, weighing, x, depth)
      is_filled_throughout(b, weighing, y, depth)
    }
  }
}

proof fn is_filled_throughout(pit: Pit, weighing: Weighing, horizon: Horizon, depth: Int) {
  require identical(pit.weighing, weighing), identical(horizon_at(pit.horizons, depth), horizon)
  claim pit.filled_densities.get(horizon.depths.top)?.exact()
    == fill_at(pit.horizons, weighing, depth)

  filling.is_the_same_throughout(:above, pit.horizons, weighing, horizon, depth)

  // A fill comes from both sides.
  filling.is_the_same_throughout(:below, pit.horizons, weighing, horizon, depth)
  prove filling.has_its_fill(horizon, pit.filled_densities, pit.horizons, pit.weighing)
}
