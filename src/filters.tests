import json
import tasks
import server/scenarios { Reply, TestClient, anonymous, kill, start }
import ./companies { Company }
import ./descriptions { Description }
import ./samples { company, nordic_firm }
import ./scenes { Office, Piece, open_office, piece_of, table_json, with_server }

with scenarios

fn six_firms() -> List<Company> {
  [
    nordic_firm("a", "insurance", "Norway"),
    nordic_firm("b", "insurance", "Norway"),
    nordic_firm("c", "banking", "Sweden"),
    nordic_firm("d", "banking", "Sweden"),
    nordic_firm("e", "banking", "Norway"),
    nordic_firm("f", "banking", "Norway"),
  ]
}

const both_slots = `{industry}, {region}`

// The stories A, C and E are about a Norwegian insurer, a Swedish bank and a Norwegian bank.
data Library { office: Office, insurer: TestClient, story_e: Piece }

fn open_library() -> Library {
  office = open_office()
  office.supply(six_firms())
  insurer = office.add_customer("a", 2)
  office.published(insurer, both_slots, title: "A")
  office.published(office.add_customer("c", 2), both_slots, title: "C")
  story_e = office.published(office.add_customer("e", 2), both_slots, title: "E")
  Library { office, insurer, story_e }
}

fn browse(query: Str) -> Reply { anonymous().get("/published?{query}") }

fn titles(page: Reply) -> Text {
  expect page.status() == 200
  List.filled_by(page.int_at("stories.size"), i => page.text_at("stories.{i}.title")).join(" ")
}

// The titles on a page that has to be the last.
fn listed(query: Str) -> Text {
  page = browse(query)
  expect page.json_at("next") == "null"
  titles(page)
}

test "a filter gives the stories that come under it, newest first, and two give those under both" {
  with_server(() => {
    _ = open_library()
    expect listed("") == "E C A"
    expect listed("industry=insurance") == "A"
    expect listed("industry=banking") == "E C"
    expect listed("region=Norway") == "E A"
    expect listed("industry=banking&region=Norway") == "E"
    expect listed("industry=insurance&region=Sweden") == ""
    expect browse("industry=insurance").json_at("stories.0") == browse("").json_at("stories.2")
  })
}

test "a story comes under its customer's broader labels too" {
  with_server(() => {
    _ = open_library()
    expect listed("industry=finance") == "E C A"
    expect listed("region=the%20Nordics") == "E C A"
    expect listed("industry=finance&region=the+Nordics") == "E C A"
    expect listed("industry=finance&region=Sweden") == "C"
  })
}

test "a label is compared exactly, and only under its own heading" {
  with_server(() => {
    _ = open_library()
    for label in ["mining", "Finance", "Banking", "bank", "banking%00", "Norway", "x".repeat(80)] {
      expect listed("industry={label}") == ""
    }

    expect listed("region=banking") == ""
  })
}

test "a filter that's sent twice, or that no table could hold, gets 400" {
  with_server(() => {
    for heading in ["industry", "region"] {
      for value in ["", "%20", "%20a", "a+", "a%C2%A0", "%FF", "x".repeat(81)] {
        expect browse("{heading}={value}").status() == 400
      }

      expect browse(heading).status() == 400
      expect browse("{heading}=Norway&{heading}=Sweden").status() == 400
      expect browse("{heading}=Norway&{heading}=Norway").status() == 400
    }
  })
}

test "a filtered list comes in full pages, and ends with its last story" {
  with_server(() => {
    _ = open_library()
    first = browse("region=Norway&limit=1")
    expect titles(first) == "E"
    expect listed("region=Norway&limit=1&from={first.text_at("next")}") == "A"
    expect listed("industry=insurance&limit=1") == "A"
    expect listed("industry=banking&limit=2") == "E C"
    expect listed("industry=banking&from={first.text_at("next")}") == "E C"
  })
}

test "a story that's withdrawn, or isn't published yet, comes under no filter" {
  with_server(() => {
    Library { office, insurer, story_e } = open_library()
    expect story_e.withdraw(office.editor).status() == 200
    _ = office.approved(insurer, both_slots, title: "A2")
    expect listed("region=Norway") == "A"
    expect listed("industry=banking") == "C"
  })
}

fn pension_funds() -> List<Company> {
  funds = six_firms()[..2].map(row => Company { ..row, industry: ["pensions", "savings"] })
  funds + six_firms()[3..]
}

test "a new table moves no story, even if it leaves the customer out, and nor does a restart" {
  with_server(() => {
    open_library().office.supply(pension_funds())
    if each(false, true) {
      kill()
      start([])
    }

    expect listed("industry=insurance") == "A"
    expect listed("industry=finance") == "E C A"
    expect listed("industry=pensions") == "" and listed("industry=savings") == ""
  })
}

test "a story's labels are checked against the table at its publication, even as a new one arrives" {
  with_server(() => {
    office = open_office()
    office.supply(six_firms())
    piece = office.approved(office.add_customer("a", 2), `{region}`, title: "A")

    // One Norwegian bank has closed, so the new table leaves three matches and not four.
    table = six_firms()[..5].map(row => Company { ..row, industry: [row.industry[0], "money"] })
    replies = simulate(only: [], () => tasks.map_index(2, i => {
      if i == 0 { piece.publish(office.editor) } else { office.supply(table) }
    }))

    expect replies[1].status() == 200
    expect (
      replies[0].int_at("preview.matches"),
      listed("industry=finance"),
      listed("industry=money"),
    ) is (4, "A", "") | (3, "", "")
  })
}

// ## Labels that would say more than the story does

test "a story isn't listed under a label that its description was broadened to hide" {
  with_server(() => {
    office = open_office()
    office.published(office.add_customer("fjord", 3), both_slots, title: "F")
    expect listed("industry=insurance&region=Europe") == "F"
    expect listed("industry=financial+services") == "F"
    expect listed("region=Norway") == "" and listed("region=the+Nordics") == ""
  })
}

test "a detail that's left unsaid is listed only as far as it goes without saying" {
  with_server(() => {
    Library { office, insurer, .. } = open_library()
    office.published(insurer, "No slots", title: "None")
    office.published(insurer, `{region}`, title: "Region")
    office.published(insurer, `{industry}`, title: "Industry")

    // Every insurer is Norwegian, but not every Norwegian firm is an insurer.
    expect listed("industry=insurance") == "Industry A"
    expect listed("region=Norway") == "Industry Region E A"
    expect listed("industry=finance&region=the+Nordics") == "Industry Region None E C A"
  })
}

test "a story isn't listed more narrowly than the marketer chose" {
  with_server(() => {
    office = open_office()
    office.supply(six_firms())
    (rita, path) = (office.add_customer("a", 2), office.draft("a", both_slots))
    piece = piece_of(office.choose(path, Description { industry: "finance", region: "Norway" }))
    office.release(rita, piece)
    expect listed("industry=finance&region=Norway") == "A story"
    expect listed("industry=insurance") == ""
    expect rita.get("/customers/a").int_at("matches") == 4
  })
}

test "a broader label isn't listed if it would tell the customer from the other matches" {
  with_server(() => {
    office = open_office()
    mutual = Company { ..six_firms()[1], industry: ["insurance", "mutuals"] }
    office.supply([six_firms()[0], mutual] + six_firms()[2..])
    office.published(office.add_customer(each("a", "b"), 2), both_slots, title: "A")
    expect listed("industry=insurance&region=the+Nordics") == "A"
    expect listed("industry=finance") == "" and listed("industry=mutuals") == ""
  })
}

// ## A table that changes between the preview and the release

fn insurer(id: Str, country: Str) -> Company {
  company(id, ["insurance"], [country, "the Nordics"], 100)
}

fn two_norwegians() -> List<Company> { [insurer("a", "Norway"), insurer("b", "Norway")] }
fn with_a_swede() -> List<Company> { two_norwegians() + [insurer("c", "Sweden")] }

// Has "A firm in the Nordics." approved under `table`, and returns the representative too.
fn Office.approved_as_nordic(self, table: [Company]) -> (Piece, TestClient) {
  @supply(table)
  (rita, path) = (@add_customer("a", 2), @draft("a", `A firm in {region}.`))
  piece = piece_of(@choose(path, Description { region: "the Nordics" }))
  expect piece.approve(rita).status() == 200
  (piece, rita)
}

test "a story doesn't come under a label that only a later table implies" {
  with_server(() => {
    office = open_office()
    (piece, _) = office.approved_as_nordic(with_a_swede())
    office.supply(two_norwegians())
    expect piece.publish(office.editor).status() == 200
    expect listed("region=the%20Nordics") == "A story" and listed("industry=insurance") == "A story"
    expect listed("region=Norway") == ""
  })
}

fn regions_at(reply: Reply, field: Str) -> List<Text> {
  expect reply.json_at("{field}.industry") == `["insurance"]`
  json.decode<List<Text>>(reply.json_at("{field}.region")).sorted()
}

fn regions(story: Reply) -> List<Text> { regions_at(story, "preview.labels") }

test "a story comes under the labels that both tables imply, and its preview shows them" {
  both: List<Text> = ["Norway", "the Nordics"]
  tables = [(two_norwegians(), both), (with_a_swede(), copy both[1..])]
  ((first, shown), (second, shared)) = (each(tables), each(tables))
  with_server(() => {
    office = open_office()
    (piece, rita) = office.approved_as_nordic(first)
    expect regions(rita.get(piece.path)) == shown
    office.supply(second)
    kill()
    start([])
    expect regions(rita.get(piece.path)) == shown

    kept = shown.filter(label => shared.has(label))
    expect regions(piece.publish(office.editor)) == kept
    for label in both {
      expect listed("region={label.percent_encode()}")
        == if kept.has(label) { "A story" } else { "" }
    }

    // Only those count as released, so the Swede is a match unless "Norway" is among them.
    office.supply(with_a_swede())
    expect rita.get("/customers/a").int_at("matches") == if kept.has("Norway") { 2 } else { 3 }
    expect regions(piece.withdraw(rita)) == kept
    expect regions_at(rita.get("/customers/a"), "known_labels") == kept
  })
}

test "a preview's description and labels are from one table, even as a new one arrives" {
  with_server(() => {
    office = open_office()
    office.supply(two_norwegians())
    _ = office.add_customer("a", 2)
    story = office.draft("a", `{region}`)

    // The insurers have moved, and the only Norwegian firm is a bank.
    table = [insurer("a", "Sweden"), insurer("b", "Sweden"), six_firms()[4]]
    replies = simulate(only: [], () => tasks.map_index(2, i => {
      if i == 0 { return office.marketer.post("{story}/preview", "") }
      office.supply(table)
    }))

    expect replies[1].status() == 200
    expect regions(replies[0]) == [replies[0].text_at("preview.body"), "the Nordics"]
  })
}

fn expect_respelled(customer: Reply) {
  expect customer.json_at("known") == `[{}]` and customer.int_at("matches") == 0
  expect customer.json_at("known_labels") == `{"industry":["insurance"],"region":["the Nordics"]}`
}

test "a customer shows the labels that count as known, even once a table has respelled them" {
  with_server(() => {
    (office, table) = (open_office(), [insurer("a", "Norway"), insurer("b", "Sweden")])
    office.supply(table)
    rita = office.add_customer("a", 2)
    piece = office.approved(rita, "No slots", title: "A")
    expect rita.get("/customers/a").json_at("known_labels") == `{"industry":[],"region":[]}`

    expect piece.publish(office.editor).status() == 200
    office.supply(table.map(row => Company { ..row, region: [row.region[0], "Nordics"] }))
    expect_respelled(office.marketer.get("/customers/a"))

    expect piece.withdraw(rita).status() == 200
    kill()
    start([])
    expect_respelled(office.marketer.get("/customers/a"))

    office.supply(table)
    expect rita.get("/customers/a").int_at("matches") == 2
  })
}
