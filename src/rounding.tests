fn words(value: Amount, digits: Digits = 1) -> Text { Figure { value, digits }.rounded().words() }

expect words(43.7) == "40 to 50"
expect words(-43.7) == "-50 to -40"
expect words(40) == "40"
expect words(0) == "0"
expect words(9.9999) == "9 to 10"
expect words(10.0001) == "10 to 20"
expect words(0.0001) == "0.0001"
expect words(0.0123) == "0.01 to 0.02"
expect words(99.95, 3) == "99.9 to 100"
expect words(1_234_567, 2) == "1,200,000 to 1,300,000"
expect words(-999_999_999_999.9999) == "-1,000,000,000,000 to -900,000,000,000"

test "the published words are true of the value, and show no more digits than were allowed" (
  figure: Figure,
) {
  ends = figure.rounded().words().replace(",", "").split_text(" to ").map(end => Text(end))
  low = Number.read(ends[0]) else panic("it isn't a number")
  high = Number.read(ends[ends.size - 1]) else panic("it isn't a number")
  expect low <= figure.value <= high
  for end in ends {
    expect end.replace("-", "").replace(".", "").trim_chars("0").size <= figure.digits
  }
}
