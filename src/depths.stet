// Depths, and intervals between them. They're exact, so two layers that touch on paper touch here.
import big { is_rounded_quotient }
import ./numbers { Number }

// The range is what lets the distance between any two depths fit in a Distance.
pub const max_depth = 1_000_000_000_000

pub type Distance = Decimal(6)

// Measured downward, in any one unit. Litter above the mineral surface may have a negative depth.
pub type Depth = Distance where -max_depth <= it <= max_depth

pub data Interval { top: Depth, bottom: Depth } where top < bottom

Interval is Shown {
  fn text(self) -> Text { "{depth_text(@top)}-{depth_text(@bottom)}" }
}

// Returns none for text that isn't a number, and for a number that would have to be rounded.
pub fn read_depth(text: Str) -> Depth? { Depth.of(try Distance.read(text)) }

// A depth in a file, where a script may have written 83.82 as 83.82000000000001.
pub type WrittenDepth { pub readonly number: Number, pub readonly rounded: Depth }
  claim is_rounded_quotient(@rounded.units, @number.exact(), pow10(extra_places), :half_up)

const extra_places = numbers.places - Distance.places
const units_per_step = numbers.power_of_ten(extra_places)

// Returns none for text that isn't a Number, and for one that rounds to outside a Depth's range.
pub fn WrittenDepth.read(text: Str) -> WrittenDepth? {
  // Most depths need no rounding, and this is much faster.
  if read_depth(text) is some(depth) {
    number = Number { units: units_per_step.mul_int(depth.units) }
    return WrittenDepth { number, rounded: depth }
  }

  number = try Number.read(text)
  steps = number.units.div_rounded(units_per_step, :half_up) else panic("a power of ten isn't 0")
  WrittenDepth { number, rounded: try Depth.of(Distance.units(try steps.to_int())) }
}

pub fn depth_text(depth: Depth) -> Text { depth.text().without_trailing_zeros() }

// Returns none unless the top is above the bottom.
pub fn Interval.between(top: Depth, bottom: Depth) -> Interval? {
  if top < bottom { Interval { top, bottom } } else { none }
}

// Reads an interval as it's shown, such as 5-15 or -2.5-0.
pub fn Interval.read(text: Str) -> Interval? {
  // A minus sign comes first or after an exponent's e, so any other hyphen is the separator.
  for at in 1..text.size {
    if text[at] == '-' and text[at - 1] is not 'e' | 'E' {
      return Interval.between(try read_depth(text[..at]), try read_depth(text[at + 1..]))
    }
  }

  none
}

pub fn Interval.thickness(self) -> Distance { @bottom - @top }

// Returns the thickness that lies inside both intervals.
pub fn Interval.shared_thickness(self, other: Interval) -> Distance {
  claim 0 <= result <= min(@thickness(), other.thickness())
  claim (result > 0) == @overlaps(other)

  max(min(@bottom, other.bottom) - max(@top, other.top), 0)
}

// Intervals that only touch don't overlap.
pub fn Interval.overlaps(self, other: Interval) -> Bool {
  @top < other.bottom and other.top < @bottom
}
