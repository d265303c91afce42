import ./samples { banking, company, market, norway }

test "details that are safe apart can single a company out together" {
  (insurer, norwegian) = (Description { industry: "insurance" }, Description { region: "Norway" })
  expect count_matches(market(), []) == 7
  expect count_matches(market(), [insurer]) == 3
  expect count_matches(market(), [norwegian]) == 3
  expect count_matches(market(), [insurer, norwegian]) == 1
  expect count_matches([], [insurer]) == 0
}

test "a band includes both of its ends, and nothing past them" {
  described = Description { size: Band { min: 500, max: 999 } }
  staff = each(499, 500, 999, 1_000)
  expect described.fits(company("a", banking, norway, staff)) == (staff is 500 | 999)
}

test "a label is only looked for under its own heading" {
  expect not Description { industry: "Norway" }.fits(market()[0])
}

fn words(min: Int, max: Int?) -> Text { Description { size: Band { min, max } }.size_words() }

expect words(1, 49) == "fewer than 50 staff"
expect words(500, 2_499) == "500 to 2,499 staff"
expect words(10_000, none) == "10,000 or more staff"
expect Description {}.size_words() == "an undisclosed number of staff"
