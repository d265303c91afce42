import json
import server/scenarios { Reply, TestClient, anonymous, wait }
import ./companies { Company }
import ./samples { company }
import ./scenes { Office, Piece, open_office, table_json, with_server }

with scenarios

fn firm(id: Str, industry: Str, country: Str) -> Company {
  company(id, [industry, "finance"], [country, "the Nordics"], 100)
}

fn six_firms() -> List<Company> {
  [
    firm("north", "insurance", "Norway"),
    firm("b", "insurance", "Norway"),
    firm("krona", "banking", "Sweden"),
    firm("d", "banking", "Sweden"),
    firm("troll", "banking", "Norway"),
    firm("f", "banking", "Norway"),
  ]
}

const both_slots = `{industry}, {region}`

fn Office.supply(self, table: [Company]) {
  expect @marketer.put("/companies", table_json(table)).status() == 200
}

// Takes a story with this title as far as its approval.
fn Office.ready(self, representative: TestClient, title: Str, body: Str = both_slots) -> Piece {
  customer = representative.get("/customers").text_at("customers.0.id")
  draft = json.object().put("title", title).put("body", body).finish()
  id = @marketer.post("/customers/{customer}/stories", draft).text_at("id")
  piece = @preview("/stories/{id}")
  expect piece.approve(representative).status() == 200
  piece
}

fn Office.release(self, representative: TestClient, title: Str, body: Str = both_slots) -> Piece {
  piece = @ready(representative, title, body)
  expect piece.publish(@editor).status() == 200
  wait(1s)
  piece
}

// The stories A, C and E are about a Norwegian insurer, a Swedish bank and a Norwegian bank.
data Library { office: Office, insurer: TestClient, story_e: Piece }

fn open_library() -> Library {
  office = open_office()
  office.supply(six_firms())
  insurer = office.add_customer("north", 2)
  _ = office.release(insurer, "A")
  _ = office.release(office.add_customer("krona", 2), "C")
  story_e = office.release(office.add_customer("troll", 2), "E")
  Library { office, insurer, story_e }
}

fn browse(query: Str) -> Reply { anonymous().get("/published?{query}") }

fn titles(page: Reply) -> Text {
  expect page.status() == 200
  List.filled_by(page.int_at("stories.size"), i => page.text_at("stories.{i}.title")).join(" ")
}

// The titles on a page that has to be the last.
fn listed(query: Str) -> Text {
  page = browse(query)
  expect page.json_at("next") == "null"
  titles(page)
}

test "a filter gives the stories that come under it, newest first, and two give those under both" {
  with_server(() => {
    _ = open_library()
    expect listed("") == "E C A"
    expect listed("industry=insurance") == "A"
    expect listed("industry=banking") == "E C"
    expect listed("region=Norway") == "E A"
    expect listed("industry=banking&region=Norway") == "E"
    expect listed("industry=insurance&region=Sweden") == ""
    expect browse("industry=insurance").json_at("stories.0") == browse("").json_at("stories.2")
  })
}

test "a label is compared exactly, and only under its own heading" {
  with_server(() => {
    _ = open_library()
    for label in ["mining", "Finance", "Banking", "bank", "banking%00", "Norway", "x".repeat(80)] {
      expect listed("industry={label}") == ""
    }

    expect listed("region=banking") == ""
  })
}

test "a filter that's sent twice, or that no table could hold, gets 400" {
  with_server(() => {
    for heading in ["industry", "region"] {
      for value in ["", "%20", "%20a", "a+", "a%C2%A0", "%FF", "x".repeat(81)] {
        expect browse("{heading}={value}").status() == 400
      }

      expect browse(heading).status() == 400
      expect browse("{heading}=Norway&{heading}=Sweden").status() == 400
      expect browse("{heading}=Norway&{heading}=Norway").status() == 400
    }
  })
}

test "a filtered list comes in full pages, and ends with its last story" {
  with_server(() => {
    _ = open_library()
    first = browse("region=Norway&limit=1")
    expect titles(first) == "E"
    expect listed("region=Norway&limit=1&from={first.text_at("next")}") == "A"
    expect listed("industry=insurance&limit=1") == "A"
    expect listed("industry=banking&limit=2") == "E C"
    expect listed("industry=banking&from={first.text_at("next")}") == "E C"
  })
}

test "a story that's withdrawn, or isn't published yet, comes under no filter" {
  with_server(() => {
    Library { office, insurer, story_e } = open_library()
    expect story_e.withdraw(office.editor).status() == 200
    _ = office.ready(insurer, "A2")
    expect listed("region=Norway") == "A"
    expect listed("industry=banking") == "C"
  })
}
