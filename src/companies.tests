import ./samples { banking, company, market, spain }

// The field that's blamed when `added` follows the sample table, or none if it's accepted.
fn refused_field(added: Company) -> Text? {
  _ = Directory(market() + [added]) catch e { return Text(error.field_of(e)) }
  none
}

test "a company can't be listed twice, by its id or by another spelling of its name" {
  other = company("other", banking, spain, 5)
  expect refused_field(other) is none
  expect refused_field(Company { ..other, id: "keel" }) == "companies[7]"
  expect refused_field(Company { ..other, name: "KEEL  group" }) == "companies[7]"
}
