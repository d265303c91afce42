// Rounds a result to a range. Rounding to the nearest number could overstate it, but a range that
// holds it is true whether more is better or worse.
import json { Json }

pub type Number = Decimal(4)
pub type Amount = Number where -1_000_000_000_000 <= it <= 1_000_000_000_000
pub type Digits = Int where 1 <= it <= 3

// A result as it was measured, and how many significant digits of it may be published.
pub data Figure { value: Amount, digits: Digits = 1 }
pub Figure is Json

pub data Rounded { low: Number, high: Number }

// The nearest numbers at or below and at or above the value that have no more than its `digits`.
pub fn Figure.rounded(self) -> Rounded {
  claim result.low <= @value <= result.high

  // The range is never so wide that it says nothing, or turns a loss into a possible gain.
  claim if @value > 0 { result.low > 0 and result.high <= result.low * 2 }
  claim if @value < 0 { result.high < 0 and result.low >= result.high * 2 }
  claim if @value == 0 { result.low == 0 and result.high == 0 }

  units = @value.units
  step = step_for(units.abs(), @digits)
  Rounded {
    low: Number.units(units.floor_div(step) * step),
    high: Number.units(units.ceil_div(step) * step),
  }
}

// The place value of the last digit of `size` that's kept.
fn step_for(size: Int, digits: Digits) -> Int {
  claim result == 1 or 1 < result <= size

  limit = [10, 100, 1_000][digits - 1]
  var step = 1
  while size / step >= limit { step *= 10 }
  step
}

pub fn Rounded.words(self) -> Text {
  if @low == @high { number_words(@low) } else { "{number_words(@low)} to {number_words(@high)}" }
}

fn number_words(number: Number) -> Text { number.text().without_trailing_zeros().with_commas() }
