// Weighting by soil mass: which measurements give a horizon's fine earth, and how much that is.
import big
import ./depths { Distance }
import ./numbers { Number }

// Names the properties that hold the fine earth's bulk density, in g/cm³, and the stones, in
// percent by volume. If none is named for the stones, there are no stones.
pub type Weighing {
  pub readonly density: Text,
  pub readonly stones: Text?,
  pub readonly stocks: Map<Text, Unit>,  // the properties whose stocks are wanted
  pub readonly fill_density: Bool,  // whether to estimate a missing one from those that touch it
}
  claim not @stocks.has(@density) and if @stones is some(name) { not @stocks.has(name) }

// Asks for a property's stock. The unit is that of its measurements.
pub data Stock { property: Text, unit: Unit }

pub table Unit | symbol: Str | in_one_percent: Int {
  percent      | "%"         | 1
  g_per_kg     | "g/kg"      | 10
  mg_per_kg    | "mg/kg"     | 10_000
}

pub type BadWeighing =
  | density_is_stones(property: Text)
  | stock_of_density_or_stones(property: Text)
  | repeated_stock(property: Text)

BadWeighing is Shown {
  fn text(self) -> Text {
    match self {
      :density_is_stones(property) => "\"{property}\" can't be both the density and the stones"
      :stock_of_density_or_stones(property) =>
        "\"{property}\" is the density or the stones, so it can't have a stock"
      :repeated_stock(property) => "the stock of \"{property}\" is asked for twice"
    }
  }
}

pub fn Weighing.new(
  density: Str,
  stones: Str? = none,
  stocks: [Stock] = [],
  fill_density: Bool = false,
) -> Weighing fails BadWeighing {
  claim succeeds == (stones != density and can_be_stocked(stocks, density, stones))
  claim if succeeds { result.density == density and result.stones == stones }
  claim if succeeds {
    are_units_of(result.stocks, stocks) and result.fill_density == fill_density
  }

  if stones == density { fail :density_is_stones(density) }
  var units = Map<Text, Unit>()
  for at, stock in stocks {
    invariant can_be_stocked(stocks[..at], density, stones) and are_units_of(units, stocks[..at])

    if stock.property == density or stones == stock.property {
      fail :stock_of_density_or_stones(stock.property)
    }

    if units.has(stock.property) { fail :repeated_stock(stock.property) }
    units[stock.property] = stock.unit
  }

  Weighing { density, stones, stocks: units, fill_density }
}

// Returns each property that the weighing names.
internal fn Weighing.properties(self) -> List<Text> {
  claim every name: Text { result.has(name) == @names(name) }

  var names: List<Text> = [@density]
  if @stones is some(name) { names.push(name) }
  names + @stocks.keys()
}

const no_stones = Number.whole(0)
const all_stones = Number.whole(100)

// No soil is this dense, so a larger figure is in another unit, such as kg/m³.
const max_density = Number.whole(5)

// The measurement of a property that makes up all of the fine earth.
fn Unit.max_content(self) -> Int { 100 * @in_one_percent }

fn Unit.allows(self, value: Number) -> Bool {
  claim result == fits_unit(value, self)

  value.compare(Number.whole(0)) >= 0 and value.compare(Number.whole(@max_content())) <= 0
}

// The density and the stones are themselves averaged by thickness.
internal fn Weighing.applies_to(self, property: Str) -> Bool {
  property != @density and @stones != property
}

internal fn Weighing.is_rock(self, measurements: Map<Text, Number>) -> Bool {
  @stones is some(name) and measurements.get(name) is some(stones) and means_rock(stones)
}

pub fn means_rock(stones: Number) -> Bool { stones.compare(all_stones) == 0 }

// Returns the density times the percentage that isn't stones, with the places of both, or none if
// the stones are missing.
internal fn Weighing.fine_earth(
  self,
  density: Number,
  measurements: Map<Text, Number>,
) -> big.Integer? {
  spec share = if @stones is none { 0 } else { stones_among(measurements, self)?.exact() else 0 }
  claim if result is some(mass) {
    mass.value() == density.exact() * (100 * pow10(numbers.places) - share)
  }

  stones = if @stones is some(name) { try measurements.get(name) } else { no_stones }
  earth = all_stones.units.sub(stones.units)
  density.units.mul(earth)
}

// Takes a sum of measurement × `fine_earth` × thickness, with the thickness in units of its last
// place. One percent of a g/cm² is a t/ha.
internal fn Unit.tonnes_per_hectare(self, total: Number) -> Number {
  total.divided_by_big(mass_of_one_gram.mul_int(@in_one_percent))
}

// This is what `fine_earth` × thickness comes to for a g/cm², which is 100% of 1 g/cm³ for 1 cm.
const mass_of_one_gram = numbers.power_of_ten(2 * numbers.places + Distance.places).mul_int(100)

// A measurement that no soil could have.
pub type OutOfRange =
  | density(property: Text, value: Number)
  | stones(property: Text, value: Number)
  | content(property: Text, value: Number, unit: Unit)  // of a property whose stock is wanted

pub OutOfRange is Shown {
  fn text(self) -> Text {
    match self {
      :density(property, value) =>
        "{property} {value} isn't a density above 0 and up to {max_density} g/cm³"
      :stones(property, value) => "{property} {value} isn't a percentage from 0 to 100"
      :content(property, value, unit) =>
        "{property} {value} isn't from 0 to {unit.max_content().with_commas()} {unit.symbol}"
    }
  }
}

internal fn Weighing.out_of_range(self, measurements: Map<Text, Number>) -> List<OutOfRange> {
  claim result.is_empty() == can_be_weighed(measurements, self)

  var found = List<OutOfRange>()
  if @is_rock(measurements) { return found }
  if measurements.get(@density) is some(density)
      and (density.units.sign() <= 0 or density.compare(max_density) > 0) {
    found.push(:density(@density, density))
  }

  if @stones is some(name)
      and measurements.get(name) is some(stones)
      and (stones.compare(no_stones) < 0 or stones.compare(all_stones) > 0) {
    found.push(:stones(name, stones))
  }

  spec others = found.size
  prove (others == 0) == are_in_range(measurements.get(@density), stones_among(measurements, self))
  for property, unit in @stocks {
    invariant found.size >= others
    invariant (found.size == others)
      == every name, own in @stocks { _rest.has(name) or fits_unit(measurements.get(name), own) }

    if measurements.get(property) is some(value) and not unit.allows(value) {
      found.push(:content(property, value, unit))
    }
  }

  found
}

// The claims are written in these terms, which count in units of a Number's last place. They share
// no arithmetic with the code.

pub spec fn Weighing.names(self, property: Str) -> Bool {
  property == @density or @stones == property or @stocks.has(property)
}

spec fn can_be_stocked(stocks: [Stock], density: Str, stones: Str?) -> Bool {
  every j, stock in stocks {
    stock.property != density
      and stones != stock.property
      and every i in 0..j { stocks[i].property != stock.property }
  }
}

spec fn are_units_of(units: Map<Text, Unit>, stocks: [Stock]) -> Bool {
  every stock in stocks { units.get(stock.property) == stock.unit } and every property, _ in units {
    any stock in stocks { stock.property == property }
  }
}

// What a total of value × weight × thickness is divided by to give a stock: the places of the
// density, of the stones and of the thickness, the stones' percent, and the unit's 1, 0.1 or
// 0.0001.
pub spec fn stock_divisor(unit: Unit) -> Int {
  scale = pow10(numbers.places) * pow10(numbers.places) * pow10(Distance.places) * 100
  match unit {
    :percent => scale
    :g_per_kg => scale * 10
    :mg_per_kg => scale * 10_000
  }
}

pub spec fn can_be_weighed(measurements: Map<Text, Number>, weighing: Weighing) -> Bool {
  stones = stones_among(measurements, weighing)
  if is_all_stones(stones) { return true }
  are_in_range(measurements.get(weighing.density), stones)
    and every property, unit in weighing.stocks { fits_unit(measurements.get(property), unit) }
}

// Either may be missing.
pub spec fn are_in_range(density: Number?, stones: Number?) -> Bool {
  one = pow10(numbers.places)
  (if density is some(own) { 0 < own.exact() <= 5 * one })
    and if stones is some(own) { 0 <= own.exact() <= 100 * one }
}

pub spec fn fits_unit(value: Number?, unit: Unit) -> Bool {
  own = value else return true
  one = pow10(numbers.places)
  match unit {
    :percent => 0 <= own.exact() <= 100 * one
    :g_per_kg => 0 <= own.exact() <= 1000 * one
    :mg_per_kg => 0 <= own.exact() <= 1_000_000 * one
  }
}

pub spec fn is_all_stones(stones: Number?) -> Bool {
  stones is some(own) and own.exact() == 100 * pow10(numbers.places)
}

pub spec fn stones_among(measurements: Map<Text, Number>, weighing: Weighing) -> Number? {
  measurements.get(try weighing.stones)
}

// What a layer has to say about one property. The weight is for each unit of its thickness.
pub spec type Sample = rock | no_data | measured(value: Int, weight: Int)

pub spec fn by_thickness(value: Number?) -> Sample {
  if value is some(own) { :measured(own.exact(), 1) } else { :no_data }
}

pub spec fn by_mass(
  value: Number?,
  density: Number?,
  stones: Number?,
  weighing: Weighing,
  property: Str,
) -> Sample {
  if is_all_stones(stones) { return :rock }
  if property == weighing.density or weighing.stones == property { return by_thickness(value) }
  own = value else return :no_data
  bulk = density else return :no_data
  whole = 100 * pow10(numbers.places)
  if weighing.stones is none { return :measured(own.exact(), bulk.exact() * whole) }
  share = stones else return :no_data
  :measured(own.exact(), bulk.exact() * (whole - share.exact()))
}
