// Rounds a result to a range. Rounding to the nearest number could overstate it, but a range that
// holds it is true whether more is better or worse.
import json { Json }

pub type Number = Decimal(4)
pub type Amount = Number where -1_000_000_000_000 <= it <= 1_000_000_000_000
pub type Digits = Int where 1 <= it <= 3

// A result as it was measured, and how many significant digits of it may be published.
pub data Figure { value: Amount, digits: Digits = 1 }
pub Figure is Json

pub data Rounded { low: Number, high: Number }

// Whether a number has at most `digits` significant digits. Zeros at its end don't count.
pub spec fn is_round(units: Int, digits: Digits) -> Bool {
  decreases units.abs()

  units.abs() < first_too_long(digits) or (units % 10 == 0 and is_round(units / 10, digits))
}

spec fn first_too_long(digits: Digits) -> Int {
  if digits == 1 { 10 } else if digits == 2 { 100 } else { 1_000 }
}

// The nearest numbers at or below and at or above the value that have no more than its `digits`.
pub fn Figure.rounded(self) -> Rounded {
  claim result.low <= @value <= result.high
  claim is_round(result.low.units, @digits) and is_round(result.high.units, @digits)
  claim every between: Number {
    if result.low < between < result.high { not is_round(between.units, @digits) }
  }

  // The exact value is given only if it has no digits to hide.
  claim (result.low == @value) == is_round(@value.units, @digits)
  claim (result.high == @value) == is_round(@value.units, @digits)

  // The range is never so wide that it says nothing, or turns a loss into a possible gain.
  claim if @value > 0 { result.low > 0 and result.high <= result.low * 2 }
  claim if @value < 0 { result.high < 0 and result.low >= result.high * 2 }
  claim if @value == 0 { result.low == 0 and result.high == 0 }

  units = @value.units
  step = step_for(units.abs(), @digits)
  proof multiple_is_round(units.floor_div(step), step, @digits)
  proof multiple_is_round(units.ceil_div(step), step, @digits)
  prove every other: Int {
    if units.floor_div(step) * step < other < units.ceil_div(step) * step {
      not is_round(other, @digits)
    }
  } by {
    none_between(units, other, step, @digits)
  }

  Rounded {
    low: Number.units(units.floor_div(step) * step),
    high: Number.units(units.ceil_div(step) * step),
  }
}

// A range tells a reader nothing about where in it the value is, since every value inside it would
// have been given the same one.
pub proof fn later_digits_are_hidden(figure: Figure, other: Amount) {
  claim if figure.rounded().low < other < figure.rounded().high {
    Figure { ..figure, value: other }.rounded() == figure.rounded()
  }
}

// The place value of the last digit of `size` that's kept.
fn step_for(size: Int, digits: Digits) -> Int {
  claim result == 1 or 1 < result <= size
  claim is_power_of_ten(result)
  claim size < first_too_long(digits) * result
  claim result == 1 or 10 * size >= first_too_long(digits) * result

  limit = [10, 100, 1_000][digits - 1]
  var step = 1
  while size / step >= limit { step *= 10 }
  step
}

pub fn Rounded.words(self) -> Text {
  if @low == @high { number_words(@low) } else { "{number_words(@low)} to {number_words(@high)}" }
}

fn number_words(number: Number) -> Text { number.text().without_trailing_zeros().with_commas() }

// ## Lemmas

spec fn is_power_of_ten(n: Int) -> Bool {
  n == 1 or (n > 1 and n % 10 == 0 and is_power_of_ten(n / 10))
}

proof fn multiple_is_round(times: Int, step: Int, digits: Digits) {
  require is_power_of_ten(step), times.abs() <= first_too_long(digits)

  claim is_round(times * step, digits)

  if step > 1 { multiple_is_round(times, step / 10, digits) }
}

proof fn round_is_multiple(units: Int, step: Int, digits: Digits) {
  require is_power_of_ten(step), is_round(units, digits)
  require 10 * units.abs() >= first_too_long(digits) * step

  claim units % step == 0

  if step > 1 { round_is_multiple(units / 10, step / 10, digits) }
}

proof fn none_between(units: Int, other: Int, step: Int, digits: Digits) {
  require is_power_of_ten(step), step == 1 or 10 * units.abs() >= first_too_long(digits) * step
  require units.floor_div(step) * step < other < units.ceil_div(step) * step

  claim not is_round(other, digits)

  prove other % step != 0
  prove 10 * other.abs() >= first_too_long(digits) * step by { cases digits }

  if is_round(other, digits) { round_is_multiple(other, step, digits) }
}
