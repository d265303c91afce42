fn words(value: Amount, digits: Digits = 1) -> Text { Figure { value, digits }.rounded().words() }

expect words(43.7) == "40 to 50"
expect words(-43.7) == "-50 to -40"
expect words(40) == "40"
expect words(0) == "0"
expect words(9.9999) == "9 to 10"
expect words(10.0001) == "10 to 20"
expect words(0.0001) == "0.0001"
expect words(0.0123) == "0.01 to 0.02"
expect words(99.95, 3) == "99.9 to 100"
expect words(1_234_567, 2) == "1,200,000 to 1,300,000"
expect words(-999_999_999_999.9999) == "-1,000,000,000,000 to -900,000,000,000"

test "the published words are true of the value, and show no more digits than were allowed" (
  figure: Figure,
) {
  ends = figure.rounded().words().replace(",", "").split_text(" to ").map(end => Text(end))
  low = Number.read(ends[0]) else panic("it isn't a number")
  high = Number.read(ends[ends.size - 1]) else panic("it isn't a number")
  expect low <= figure.value <= high
  for end in ends {
    expect end.replace("-", "").replace(".", "").trim_chars("0").size <= figure.digits
  }
}

test "a result is given exactly only if it has no more digits than were allowed" {
  expect words(7) == "7"
  expect words(7.0001) == "7 to 8"
  expect words(437, 3) == "437"
  expect words(437, 2) == "430 to 440"
  expect words(437.5, 3) == "437 to 438"
  expect words(-437_000, 3) == "-437,000"
}

// Writes a number of ten-thousandths one digit at a time, without the library's formatting.
fn written(units: Int) -> Text {
  var text = "", left = units.abs(), place = -4
  while left > 0 or place <= 0 {
    if place == 0 and not text.is_empty() { text.insert(0, ".") }
    if place > 0 and place % 3 == 0 { text.insert(0, ",") }
    if place >= 0 or left % 10 != 0 or not text.is_empty() { text.insert(0, "{left % 10}") }
    left /= 10
    place += 1
  }

  if units < 0 { "-{text}" } else { text }
}

expect written(-12_345_678_900) == "-1,234,567.89"

// The claims on `rounded` leave few enough ranges to try them all: each round number alone, and
// each with the next one.
test "every range that can be published is worded as its two ends" {
  digits: Digits = each(1, 2, 3)
  var low = 0, step = 1
  while low < Number(1_000_000_000_000).units {
    if low == 10.pow(digits) * step { step *= 10 }
    high = low + step
    expect words(Number.units(high), digits) == written(high)
    expect words(Number.units(-high), digits) == written(-high)
    if step > 1 {
      expect words(Number.units(low + 1), digits) == "{written(low)} to {written(high)}"
      expect words(Number.units(-low - 1), digits) == "{written(-high)} to {written(-low)}"
    }

    low = high
  }
}
