import ./samples { banking, company, market, spain }

test "a company can't be listed twice, by its id or by another spelling of its name" {
  other = company("other", banking, spain, 5)
  expect find_repeat(market() + [other]) is none
  expect find_repeat(market() + [Company { ..other, id: "keel" }]) == 7
  expect find_repeat(market() + [Company { ..other, name: "KEEL  group" }]) == 7
}
