// The labels that a preview shows, that its release keeps, and that count as known afterwards.
import json
import tasks
import server/scenarios { Reply, TestClient, kill, start }
import ./samples { company, market, six_firms }
import ./scenes { Office, Piece, listed, open_office, open_twin_office, piece_of, with_server }

with scenarios

fn shared_words(description: Description, companies: [Company]) -> Text {
  labels = shared_labels(description, companies)
  (labels.industries + labels.regions).join(", ")
}

test "the shared labels are those of every company that a description fits" {
  insurers = Description { industry: "insurance" }
  expect shared_words(insurers, market()) == "insurance, financial services, Europe"
  expect shared_words(Description { region: "the Nordics" }, market()) == "the Nordics, Europe"
  expect shared_words(Description {}, market()) == "Europe"
  expect shared_words(Description { industry: "mining" }, market()) == ""

  mutual = company("a", ["insurance", "Europe"], ["Peru", "financial services"], 5)
  expect shared_words(insurers, market() + [mutual]) == "insurance"
}

// ## A table that changes between the preview and the release

fn insurer(id: Str, country: Str) -> Company {
  company(id, ["insurance"], [country, "the Nordics"], 100)
}

fn two_norwegians() -> List<Company> { [insurer("a", "Norway"), insurer("b", "Norway")] }
fn with_a_swede() -> List<Company> { two_norwegians() + [insurer("c", "Sweden")] }

// Has "A firm in the Nordics." approved under `table`, and returns the representative too.
fn Office.approved_as_nordic(self, table: [Company]) -> (Piece, TestClient) {
  @supply(table)
  (rita, path) = (@add_customer("a", 2), @draft("a", `A firm in {region}.`))
  piece = piece_of(@choose(path, Description { region: "the Nordics" }))
  expect piece.approve(rita).status() == 200
  (piece, rita)
}

test "a story doesn't come under a label that only a later table implies" {
  with_server(() => {
    office = open_office()
    (piece, _) = office.approved_as_nordic(with_a_swede())
    office.supply(two_norwegians())
    expect piece.publish(office.editor).status() == 200
    expect listed("region=the%20Nordics") == "A story" and listed("industry=insurance") == "A story"
    expect listed("region=Norway") == ""
  })
}

fn regions_at(reply: Reply, field: Str) -> List<Text> {
  expect reply.json_at("{field}.industry") == `["insurance"]`
  json.decode<List<Text>>(reply.json_at("{field}.region")).sorted()
}

fn regions(story: Reply) -> List<Text> { regions_at(story, "preview.labels") }

test "a story comes under the labels that both tables imply, and its preview shows them" {
  both: List<Text> = ["Norway", "the Nordics"]
  tables = [(two_norwegians(), both), (with_a_swede(), copy both[1..])]
  ((first, shown), (second, shared)) = (each(tables), each(tables))
  with_server(() => {
    office = open_office()
    (piece, rita) = office.approved_as_nordic(first)
    expect regions(rita.get(piece.path)) == shown
    office.supply(second)
    kill()
    start([])
    expect regions(rita.get(piece.path)) == shown

    kept = shown.filter(label => shared.has(label))
    expect regions(piece.publish(office.editor)) == kept
    for label in both {
      expect listed("region={label.percent_encode()}")
        == if kept.has(label) { "A story" } else { "" }
    }

    // Only those count as released, so the Swede is a match unless "Norway" is among them.
    office.supply(with_a_swede())
    expect rita.get("/customers/a").int_at("matches") == if kept.has("Norway") { 2 } else { 3 }
    expect regions(piece.withdraw(rita)) == kept
    expect regions_at(rita.get("/customers/a"), "known_labels") == kept
  })
}

test "a story's labels are checked against the table at its publication, even as a new one arrives" {
  with_server(() => {
    office = open_office()
    office.supply(six_firms())
    piece = office.approved(office.add_customer("a", 2), `{region}`, title: "A")

    // One Norwegian bank has closed, so the new table leaves three matches and not four.
    table = six_firms()[..5].map(row => Company { ..row, industry: [row.industry[0], "money"] })
    replies = simulate(only: [], () => tasks.map_index(2, i => {
      if i == 0 { piece.publish(office.editor) } else { office.supply(table) }
    }))

    expect replies[1].status() == 200
    expect (
      replies[0].int_at("preview.matches"),
      listed("industry=finance"),
      listed("industry=money"),
    ) is (4, "A", "") | (3, "", "")
  })
}

test "a preview's description and labels are from one table, even as a new one arrives" {
  with_server(() => {
    office = open_office()
    office.supply(two_norwegians())
    _ = office.add_customer("a", 2)
    story = office.draft("a", `{region}`)

    // The insurers have moved, and the only Norwegian firm is a bank.
    table = [insurer("a", "Sweden"), insurer("b", "Sweden"), six_firms()[4]]
    replies = simulate(only: [], () => tasks.map_index(2, i => {
      if i == 0 { return office.marketer.post("{story}/preview", "") }
      office.supply(table)
    }))

    expect replies[1].status() == 200
    expect regions(replies[0]) == [replies[0].text_at("preview.body"), "the Nordics"]
  })
}

// ## A customer's labels

fn expect_respelled(customer: Reply) {
  expect customer.json_at("known") == `[{}]` and customer.int_at("matches") == 0
  expect customer.json_at("known_labels") == `{"industry":["insurance"],"region":["the Nordics"]}`
}

test "a customer shows the labels that count as known, even once a table has respelled them" {
  with_server(() => {
    (office, table) = (open_office(), [insurer("a", "Norway"), insurer("b", "Sweden")])
    office.supply(table)
    rita = office.add_customer("a", 2)
    piece = office.approved(rita, "No slots", title: "A")
    expect rita.get("/customers/a").json_at("known_labels") == `{"industry":[],"region":[]}`

    expect piece.publish(office.editor).status() == 200
    office.supply(table.map(row => Company { ..row, region: [row.region[0], "Nordics"] }))
    expect_respelled(office.marketer.get("/customers/a"))

    expect piece.withdraw(rita).status() == 200
    kill()
    start([])
    expect_respelled(office.marketer.get("/customers/a"))

    office.supply(table)
    expect rita.get("/customers/a").int_at("matches") == 2
  })
}

test "labels are listed with those that were printed first, and then as the table had them" {
  with_server(() => {
    (office, rita) =
      open_twin_office("Alpine", ["life", "insurance", "finance"], ["Oslo", "Norway"])
    for (industry, shown, known) in [
      ("finance", `["finance","life","insurance"]`, `["finance","life","insurance"]`),
      ("insurance", `["insurance","life","finance"]`, `["finance","insurance","life"]`),
    ] {
      preview = office.choose(office.draft("fjord", `{industry}`), Description { industry })
      expect preview.json_at("preview.labels.industry") == shown
      expect office.release(rita, piece_of(preview)).json_at("preview.labels.industry") == shown
      expect rita.get("/customers/fjord").json_at("known_labels.industry") == known
    }
  })
}
