// Weighting by soil mass: which measurements give a horizon's fine earth, and how much that is.
import big
import ./numbers { Number }

// Names the properties that hold the fine earth's bulk density, in g/cm³, and the stones, in
// percent by volume. If none is named for the stones, there are no stones.
pub type Weighing { pub readonly density: Text, pub readonly stones: Text? }

pub type BadWeighing = density_is_stones(property: Text)

BadWeighing is Shown {
  fn text(self) -> Text {
    match self {
      :density_is_stones(property) => "\"{property}\" can't be both the density and the stones"
    }
  }
}

pub fn Weighing.new(density: Str, stones: Str? = none) -> Weighing fails BadWeighing {
  claim succeeds == (stones != density)
  claim if succeeds { result.density == density and result.stones == stones }

  if stones == density { fail :density_is_stones(density) }
  Weighing { density, stones }
}

const no_stones = Number.whole(0)
const all_stones = Number.whole(100)

// No soil is this dense, so a larger figure is in another unit, such as kg/m³.
const max_density = Number.whole(5)

// The density and the stones are themselves averaged by thickness.
internal fn Weighing.applies_to(self, property: Str) -> Bool {
  property != @density and @stones != property
}

internal fn Weighing.is_rock(self, measurements: Map<Text, Number>) -> Bool {
  @stones is some(name) and measurements.get(name) is some(stones) and means_rock(stones)
}

pub fn means_rock(stones: Number) -> Bool { stones.compare(all_stones) == 0 }

// Returns the density times the percentage that isn't stones, with the places of both, or none if
// either is missing.
internal fn Weighing.fine_earth(self, measurements: Map<Text, Number>) -> big.Integer? {
  density = try measurements.get(@density)
  stones = if @stones is some(name) { try measurements.get(name) } else { no_stones }
  density.units.mul(all_stones.units.sub(stones.units))
}

// A measurement that no soil could have.
pub type OutOfRange = density(property: Text, value: Number) | stones(property: Text, value: Number)

pub OutOfRange is Shown {
  fn text(self) -> Text {
    match self {
      :density(property, value) =>
        "{property} {value} isn't a density above 0 and up to {max_density} g/cm³"
      :stones(property, value) => "{property} {value} isn't a percentage from 0 to 100"
    }
  }
}

internal fn Weighing.out_of_range(self, measurements: Map<Text, Number>) -> List<OutOfRange> {
  claim result.is_empty() == can_be_weighed(measurements, self)

  var found = List<OutOfRange>()
  if @is_rock(measurements) { return found }
  if measurements.get(@density) is some(density)
      and (density.units.sign() <= 0 or density.compare(max_density) > 0) {
    found.push(:density(@density, density))
  }

  if @stones is some(name)
      and measurements.get(name) is some(stones)
      and (stones.compare(no_stones) < 0 or stones.compare(all_stones) > 0) {
    found.push(:stones(name, stones))
  }

  found
}

// The claims are written in these terms, which count in units of a Number's last place. They share
// no arithmetic with the code.

pub spec fn can_be_weighed(measurements: Map<Text, Number>, weighing: Weighing) -> Bool {
  are_in_range(measurements.get(weighing.density), stones_among(measurements, weighing))
}

// Either may be missing, and the density of rock is ignored.
pub spec fn are_in_range(density: Number?, stones: Number?) -> Bool {
  one = pow10(numbers.places)
  is_all_stones(stones)
    or (if density is some(own) { 0 < own.exact() <= 5 * one }
      and if stones is some(own) { 0 <= own.exact() <= 100 * one })
}

pub spec fn is_all_stones(stones: Number?) -> Bool {
  stones is some(own) and own.exact() == 100 * pow10(numbers.places)
}

pub spec fn stones_among(measurements: Map<Text, Number>, weighing: Weighing) -> Number? {
  measurements.get(try weighing.stones)
}

// What a layer has to say about one property. The weight is for each unit of its thickness.
pub spec type Sample = rock | no_data | measured(value: Int, weight: Int)

pub spec fn by_thickness(value: Number?) -> Sample {
  if value is some(own) { :measured(own.exact(), 1) } else { :no_data }
}

pub spec fn by_mass(
  value: Number?,
  density: Number?,
  stones: Number?,
  weighing: Weighing,
  property: Str,
) -> Sample {
  if is_all_stones(stones) { return :rock }
  if property == weighing.density or weighing.stones == property { return by_thickness(value) }
  own = value else return :no_data
  bulk = density else return :no_data
  whole = 100 * pow10(numbers.places)
  if weighing.stones is none { return :measured(own.exact(), bulk.exact() * whole) }
  share = stones else return :no_data
  :measured(own.exact(), bulk.exact() * (whole - share.exact()))
}
