import tasks
import server/scenarios
import ./companies { Labels, Name }
import ./samples { market }
import ./scenes {
  draft_json, open_nordic_office, open_office, open_twin_office, refusal, three_slots, with_server,
}

with scenarios

const full_body = `A firm in {industry}, in {region}, with {size}, saved {result:saved}%.`

test "a preview fills the slots with a description that's broad enough" {
  with_server(() => {
    office = open_office()
    rita = office.add_customer("fjord", 4)
    story = office.draft("fjord", full_body)
    expect rita.get(story).status() == 404
    expect rita.get("/customers/fjord/stories").int_at("stories.size") == 0

    expect office.marketer.post("{story}/preview", "").status() == 200
    expect rita.get(story).text_at("preview.body")
      == "A firm in financial services, in the Nordics, with 500 to 999 staff, saved 40 to 50%."
    expect rita.get("/customers/fjord/stories").text_at("stories.0.status") == "previewed"

    rolf = office.add_customer("birch", 2)
    expect rolf.get(story).status() == 404 and rolf.get("/customers/fjord/stories").status() == 404
  })
}

test "only a marketer writes, revises or deletes a draft" {
  with_server(() => {
    office = open_office()
    rita = office.add_customer("fjord", 3)
    story = office.draft("fjord", full_body)
    _ = office.marketer.post("{story}/preview", "")
    for other in [rita, office.editor, office.admin] {
      expect other.post("/customers/fjord/stories", draft_json("a")).status() == 403
      expect other.put(story, draft_json("a")).status() == 403
      expect other.post("{story}/preview", "").status() == 403
      expect other.delete(story).status() == 403
    }

    expect office.marketer.put(story, draft_json(`{typo}`)).text_at("field") == "body"
    expect office.marketer.put(story, draft_json("a")).text_at("status") == "draft"
    expect office.marketer.delete(story).status() == 204
    expect office.marketer.get(story).status() == 404
  })
}

test "there's no preview that names the customer, or that the table can't hide" {
  with_server(() => {
    office = open_office()
    _ = office.add_customer("fjord", 3)
    named = office.draft("fjord", "It's FJORD GROUP's story.")
    expect office.marketer.post("{named}/preview", "").text_at("error") == "names_customer"

    story = office.draft("fjord", full_body)
    office.supply(market()[..2])
    expect office.marketer.post("{story}/preview", "").text_at("error") == "too_few_matches"
    office.supply(market()[1..])
    expect office.marketer.post("{story}/preview", "").text_at("error") == "not_in_table"
  })
}

test "a draft that's revised during the search doesn't get the old one's preview" {
  with_server(() => {
    office = open_office()
    _ = office.add_customer("fjord", 3)
    story = office.draft("fjord", "Old")
    statuses = simulate(only: [], () => tasks.map_index(2, i => {
      if i == 0 { return office.marketer.post("{story}/preview", "").status() }
      office.marketer.put(story, draft_json("New")).status()
    }))

    expect statuses[0] is 200 | 409 and statuses[1] == 200
    saved = office.marketer.get(story)
    expect saved.text_at("status") == "draft" or saved.text_at("preview.body") == "New"
  })
}

test "a preview leaves the spare, and shows it beside the agreed number" {
  with_server(() => {
    (office, rita) = open_nordic_office()
    office.set_spare(2)
    shown = rita.get(office.preview(office.draft("fjord", three_slots)).path)
    expect shown.text_at("preview.body") == "insurance, the Nordics, 10 to 4,999 staff"
    expect shown.int_at("preview.matches") == 5
    expect shown.int_at("preview.minimum_matches") == 3 and shown.int_at("preview.spare") == 2
  })
}

// ## The customer's name

// A draft with this body gets no preview, if its customer has this name.
fn expect_refused(name: Name, body: Str, region: Labels = ["Nordic"]) {
  with_server(() => {
    (office, _) = open_twin_office(name, region: region)
    story = office.draft("fjord", body)
    expect refusal(office.marketer.post("{story}/preview", "")) == "409 names_customer"
    expect office.marketer.get(story).text_at("status") == "draft"
  })
}

test "there's no preview in which a slot's words complete the customer's name" {
  (name, body) = each<(Name, Text)>(
    ("Fjord Insurance", `Fjord {industry} saved money`),
    ("Norway Mutual", `A {region} mutual saved money`),
    ("Norway Insurance", `A {region} {industry} firm`),
  )

  expect_refused(name, body, region: ["Norway"])
}

test "there's no preview in which a reader can see the customer's name, however it's typeset" {
  (name, body) = each<(Name, Text)>(
    ("Fjord Mutual", "Fjord Mutual™ saved money"),
    ("Fjord Mutual", "Fjord Mutual¹ saved money"),
    ("Fjord Mutual", "Fjord Mu\u{ad}tual saved money"),  // A soft hyphen isn't seen.
    ("Fjord Mutual", "Fjord Mutualは費用を削減した"),
    ("山川保険", "山川保険は費用を削減した"),
    ("Işık Sigorta", "IŞIK SİGORTA"),
  )

  expect_refused(name, body)
}

test "there's no preview with the customer's name in it, however that's punctuated" {
  (name, body) = each<(Name, Text)>(
    ("Banco Sol SA", "Banco Sol S.A. cut its costs."),
    ("Banco Sol SA", "Banco-Sol S.A.'s costs fell."),
    ("Banco Sol S.A.", "Banco Sol SA cut its costs."),
    ("KLP", "K.L.P. cut its costs."),
    ("Kings Marine", "King's Marine cut its costs."),
    ("Cooperative Trust", "Co-operative Trust cut its costs."),
    ("Fjord Mutual A/S", "Fjord Mutual AS cut its costs."),
    ("O₂ Life", "O2 Life™"),
    ("O₂", "O saved time."),
    ("3M", "3 M saved time."),
    ("O'Brien Life", "O\u{2bc}Brien Life"),
    ("Elm Life", "El\u{ad}m\u{200b}Life"),
    ("Shell", "She'll be pleased."),
  )

  expect_refused(name, body)
}

test "there's no preview with the customer's name in it, even if that touches a number" {
  (name, body) = each<(Name, Text)>(
    ("日本IBM", "日本IBM2024年度の費用を削減した。"),
    ("日本IBM", "日本IBMAI事業部"),
    ("万科A", "万科A2023年的成本下降了。"),
    ("TCL", "TCL2023年的成本下降了。"),
    ("TCL", "The TCL2023 plan"),
    ("삼성SDS", "삼성SDS2024년 실적"),
    ("บริษัท ABC", "บริษัทABC2567"),
    ("NTTドコモ", "2024NTTドコモ"),
  )

  expect_refused(name, body)
}

fn expect_published(name: Name, body: Str) {
  with_server(() => {
    (office, rita) = open_twin_office(name)
    expect office.approved(rita, body).publish(office.editor).text_at("preview.body") == body
  })
}

test "a story is published if the name's letters are only inside a word, or spread over several" {
  (name, body) = each<(Name, Text)>(
    ("Elm", "Helmets were issued."),
    ("INA", "Costs fell in a year."),
    ("3M", "It saved 13M kroner."),
    ("TCL", "TCLX的成本下降了。"),
  )

  expect_published(name, body)
}

test "a story is published if the name has a space more, or a space less" {
  (name, body) =
    each<(Name, Text)>(("KLP", "K. L. P. saved time."), ("Fjord Mutual", "FjordMutual saved time."))

  expect_published(name, body)
}

test "the words on either side of a slot don't make a name, and nor do the title's and the body's" {
  (title, body) = each(
    ("A story", `It was the first {region} bank to go paperless.`),
    ("Customers come first", "Bank staff saved time"),
  )

  with_server(() => {
    (office, rita) = open_twin_office("First Bank")
    expect office.approved(rita, body, title).publish(office.editor).text_at("preview.body")
      == body.replace(`{region}`, "Nordic")
  })
}

test "a name that a slot and the prose make together is still refused" {
  expect_refused("Nordic Bank", `A {region} bank.`)
}

test "a word that only shares its consonants with the customer's name doesn't stop a preview" {
  with_server(() => {
    (office, _) = open_twin_office("टाटा")
    story = office.draft("fjord", "रिकॉर्ड टूट गया")  // "The record was broken"
    expect office.marketer.post("{story}/preview", "").status() == 200
  })
}
