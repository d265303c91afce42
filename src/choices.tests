import json
import server/scenarios { Reply }
import ./descriptions { Band }
import ./samples { nordic_finance }
import ./scenes { Office, Piece, open_nordic_office, table_json, three_slots, with_server }

const mid_sized = Band { min: 500, max: 999 }
const nordic_insurer = Description { industry: "insurance", region: "the Nordics", size: mid_sized }
const norwegian_firm = Description { industry: "finance", region: "Norway", size: mid_sized }
const norwegian_insurer = Description { industry: "insurance", region: "Norway", size: mid_sized }

fn piece_of(story: Reply) -> Piece {
  preview = json.object().put("preview", story.text_at("preview.id")).finish()
  Piece { path: "/stories/{story.text_at("id")}", preview }
}

fn refusal(reply: Reply) -> Text { "{reply.status()} {reply.text_at("error")}" }

test "a chosen description is previewed, approved and published" with scenarios {
  with_server(() => {
    (office, rita) = open_nordic_office()
    chosen = `{"industry":"finance","region":"Norway","size":{"min":500,"max":999}}`
    story = office.draft("fjord", three_slots)
    shown = office.marketer.post("{story}/preview", "\{\"description\":{chosen}}")
    expect shown.json_at("preview.description") == chosen and shown.int_at("preview.matches") == 3
    expect piece_of(shown).approve(rita).status() == 200
    expect piece_of(shown).publish(office.editor).text_at("preview.body")
      == "finance, Norway, 500 to 999 staff"
  })
}

test "a detail that's left out of a choice is undisclosed, and a band may have no upper end"
    with scenarios {
  with_server(() => {
    (office, _) = open_nordic_office()
    story = office.draft("fjord", three_slots)
    for (description, words, matches) in [
      (
        Description { industry: "finance" },
        "finance, an undisclosed region, an undisclosed number of staff",
        8,
      ),
      (
        Description {},
        "an undisclosed industry, an undisclosed region, an undisclosed number of staff",
        8,
      ),
      (
        Description { ..norwegian_firm, size: Band { min: 500, max: none } },
        "finance, Norway, 500 or more staff",
        4,
      ),
    ] {
      shown = office.choose(story, description)
      expect shown.text_at("preview.body") == words and shown.int_at("preview.matches") == matches
    }
  })
}

test "a choice ends an approval, and isn't remembered for the next preview" with scenarios {
  with_server(() => {
    (office, rita) = open_nordic_office()
    story = office.approved(rita, three_slots).path
    for no_choice in ["", `{}`, `{"description":null}`] {
      expect office.choose(story, norwegian_firm).text_at("status") == "previewed"
      expect office.marketer.post("{story}/preview", no_choice).text_at("preview.body")
        == "insurance, Norway, 10 to 4,999 staff"
    }
  })
}

test "a choice is refused for the first reason that applies, and the approval stands"
    with scenarios {
  with_server(() => {
    (office, rita) = open_nordic_office()
    piece = office.approved(rita, three_slots)
    office.set_spare(2)
    for (description, expected) in [
      (Description { size: Band { min: 800, max: 999 } }, "400 bad_description"),
      (Description { size: Band { min: 1, max: none } }, "400 bad_description"),
      (Description { size: Band { min: 1_000, max: 499 } }, "400 bad_description"),
      (Description { size: Band { min: 1, max: Int.max_value() } }, "400 bad_description"),
      (Description { industry: "banking" }, "409 not_true"),
      (Description { industry: "Norway" }, "409 not_true"),
      (Description { size: Band { min: 10, max: 49 } }, "409 not_true"),
      (norwegian_insurer, "409 too_few_matches"),
      (nordic_insurer, "409 uses_spare"),
    ] {
      expect refusal(office.choose(piece.path, description)) == expected
    }

    office.set_spare(0)
    expect piece.publish(office.editor).text_at("preview.body")
      == "insurance, Norway, 10 to 4,999 staff"
  })
}

test "a choice can't have a detail that the draft has no slot for" with scenarios {
  with_server(() => {
    (office, _) = open_nordic_office()
    for (body, description) in [
      (`{industry}`, Description { region: "Norway" }),
      (`{industry}`, Description { size: mid_sized }),
      (`{region}`, Description { industry: "banking" }),
    ] {
      expect refusal(office.choose(office.draft("fjord", body), description))
        == "400 bad_description"
    }
  })
}

test "a malformed choice is refused, and never taken for no choice" with scenarios {
  with_server(() => {
    (office, _) = open_nordic_office()
    story = office.draft("fjord", three_slots)
    for body in [
      `{"industry":"finance"}`,
      `{"description":{"sector":"finance"}}`,
      `{"description":{"industry":""}}`,
      `{"description":{"size":{"max":999}}}`,
      `{"description":{"size":{"min":500,"most":999}}}`,
      `{"description":`,
    ] {
      expect office.marketer.post("{story}/preview", body).status() == 400
      expect office.editor.post("{story}/preview", body).status() == 403
    }

    expect office.marketer.get(story).text_at("status") == "draft"
  })
}

test "a chosen description can't complete the customer's name" with scenarios {
  with_server(() => {
    (office, _) = open_nordic_office()
    renamed = table_json(nordic_finance()).replace("fjord Group", "Fjord Finance")
    expect office.marketer.put("/companies", renamed).status() == 200
    story = office.draft("fjord", `Fjord {industry}`)
    expect refusal(office.choose(story, Description { industry: "finance" }))
      == "409 names_customer"
    expect office.choose(story, Description { industry: "insurance" }).status() == 200

    named = office.draft("fjord", `Fjord Finance is in {industry}`)
    expect refusal(office.choose(named, Description {})) == "409 names_customer"
    expect refusal(office.choose(named, Description { industry: "banking" })) == "409 not_true"
  })
}

// ## The options

data Listed is json.Json { description: Description, matches: Int }

// Each of a story's options in words, with its matches.
fn Office.options(self, story: Str) -> List<Text> {
  listed = json.decode_strict<List<Listed>>(@marketer.get("{story}/options").json_at("options"))
  listed.map(option => {
    said = option.description
    "{said.industry_words()}, {said.region_words()}, {said.size_words()} ({option.matches})"
  })
}

fn Office.has_one_option(self, story: Str, description: Description, matches: Int) -> Bool {
  @marketer.get("{story}/options").json_at("options")
    == "[{json.encode(Listed { description, matches })}]"
}

test "only a marketer sees the options, and looking changes nothing" with scenarios {
  with_server(() => {
    (office, rita) = open_nordic_office()
    story = office.approved(rita, three_slots).path
    before = rita.get(story).body
    expect office.options(story) == [
      "insurance, Norway, 10 to 4,999 staff (3)",
      "insurance, the Nordics, 500 to 999 staff (3)",
      "finance, Norway, 500 to 999 staff (3)",
    ]

    expect rita.get(story).body == before
    for other in [rita, office.editor, office.admin] {
      expect other.get("{story}/options").status() == 403
    }
  })
}

test "the options keep the spare" with scenarios {
  with_server(() => {
    (office, _) = open_nordic_office()
    story = office.draft("fjord", three_slots)
    office.set_spare(2)
    expect office.options(story) == [
      "insurance, the Nordics, 10 to 4,999 staff (5)",
      "finance, Norway, 10 to 4,999 staff (5)",
      "finance, the Nordics, 500 to 999 staff (6)",
    ]

    office.set_spare(100)
    expect office.options(story) == ["finance, the Nordics, 10 to 4,999 staff (8)"]
  })
}

test "a customer with none to spare can have more pieces that rule nobody out" with scenarios {
  with_server(() => {
    (office, rita) = open_nordic_office()
    first = piece_of(office.choose(office.draft("fjord", three_slots), nordic_insurer))
    _ = first.approve(rita)
    expect first.publish(office.editor).status() == 200 and first.withdraw(rita).status() == 200
    office.set_spare(2)

    second = office.approved(rita, `{region}`)
    expect office.has_one_option(second.path, Description { region: "the Nordics" }, 3)
    expect second.publish(office.editor).text_at("preview.body") == "the Nordics"

    _ = rita.put("/customers/fjord/minimum", `{"minimum_matches":4}`)
    third = office.draft("fjord", three_slots)
    expect refusal(office.marketer.get("{third}/options")) == "409 too_few_matches"
  })
}

test "the options and their matches count what's already known" with scenarios {
  with_server(() => {
    (office, rita) = open_nordic_office()
    broad = Description { ..nordic_insurer, industry: "finance" }
    first = piece_of(office.choose(office.draft("fjord", three_slots), broad))
    _ = first.approve(rita)
    expect first.publish(office.editor).status() == 200
    office.set_spare(1)

    (size, industry) = (office.draft("fjord", `{size}`), office.draft("fjord", `{industry}`))
    expect office.has_one_option(size, Description { size: mid_sized }, 6)
    expect office.has_one_option(industry, Description { industry: "finance" }, 6)
    expect refusal(office.choose(industry, Description { industry: "insurance" }))
      == "409 uses_spare"
  })
}

test "the options are refused as a preview is, except for the customer's name" with scenarios {
  with_server(() => {
    (office, rita) = open_nordic_office()
    named = office.draft("fjord", "About Fjord Group")
    expect office.has_one_option(named, Description {}, 8)

    piece = office.approved(rita, three_slots)
    expect piece.publish(office.editor).status() == 200
    expect refusal(office.marketer.get("{piece.path}/options")) == "409 already_released"

    _ = office.marketer.put("/companies", table_json(nordic_finance()[1..]))
    expect refusal(office.marketer.get("{named}/options")) == "409 not_in_table"
    expect office.marketer.get("/stories/unknown/options").status() == 404
  })
}
