import json
import server/scenarios { Reply }
import ./descriptions { Band }
import ./samples { nordic_finance }
import ./scenes { Piece, open_nordic_office, table_json, three_slots, with_server }

const mid_sized = Band { min: 500, max: 999 }
const nordic_insurer = Description { industry: "insurance", region: "the Nordics", size: mid_sized }
const norwegian_firm = Description { industry: "finance", region: "Norway", size: mid_sized }
const norwegian_insurer = Description { industry: "insurance", region: "Norway", size: mid_sized }

fn piece_of(story: Reply) -> Piece {
  preview = json.object().put("preview", story.text_at("preview.id")).finish()
  Piece { path: "/stories/{story.text_at("id")}", preview }
}

fn refusal(reply: Reply) -> Text { "{reply.status()} {reply.text_at("error")}" }

test "a chosen description is previewed, approved and published" with scenarios {
  with_server(() => {
    (office, rita) = open_nordic_office()
    chosen = `{"industry":"finance","region":"Norway","size":{"min":500,"max":999}}`
    story = office.draft("fjord", three_slots)
    shown = office.marketer.post("{story}/preview", "\{\"description\":{chosen}}")
    expect shown.json_at("preview.description") == chosen and shown.int_at("preview.matches") == 3
    expect piece_of(shown).approve(rita).status() == 200
    expect piece_of(shown).publish(office.editor).text_at("preview.body")
      == "finance, Norway, 500 to 999 staff"
  })
}

test "a detail that's left out of a choice is undisclosed, and a band may have no upper end"
    with scenarios {
  with_server(() => {
    (office, _) = open_nordic_office()
    story = office.draft("fjord", three_slots)
    for (description, words, matches) in [
      (
        Description { industry: "finance" },
        "finance, an undisclosed region, an undisclosed number of staff",
        8,
      ),
      (
        Description {},
        "an undisclosed industry, an undisclosed region, an undisclosed number of staff",
        8,
      ),
      (
        Description { ..norwegian_firm, size: Band { min: 500, max: none } },
        "finance, Norway, 500 or more staff",
        4,
      ),
    ] {
      shown = office.choose(story, description)
      expect shown.text_at("preview.body") == words and shown.int_at("preview.matches") == matches
    }
  })
}

test "a choice ends an approval, and isn't remembered for the next preview" with scenarios {
  with_server(() => {
    (office, rita) = open_nordic_office()
    story = office.approved(rita, three_slots).path
    for no_choice in ["", `{}`, `{"description":null}`] {
      expect office.choose(story, norwegian_firm).text_at("status") == "previewed"
      expect office.marketer.post("{story}/preview", no_choice).text_at("preview.body")
        == "insurance, Norway, 10 to 4,999 staff"
    }
  })
}

test "a choice is refused for the first reason that applies, and the approval stands"
    with scenarios {
  with_server(() => {
    (office, rita) = open_nordic_office()
    piece = office.approved(rita, three_slots)
    office.set_spare(2)
    for (description, expected) in [
      (Description { size: Band { min: 800, max: 999 } }, "400 bad_description"),
      (Description { size: Band { min: 1, max: none } }, "400 bad_description"),
      (Description { size: Band { min: 1_000, max: 499 } }, "400 bad_description"),
      (Description { size: Band { min: 1, max: Int.max_value() } }, "400 bad_description"),
      (Description { industry: "banking" }, "409 not_true"),
      (Description { industry: "Norway" }, "409 not_true"),
      (Description { size: Band { min: 10, max: 49 } }, "409 not_true"),
      (norwegian_insurer, "409 too_few_matches"),
      (nordic_insurer, "409 uses_spare"),
    ] {
      expect refusal(office.choose(piece.path, description)) == expected
    }

    office.set_spare(0)
    expect piece.publish(office.editor).text_at("preview.body")
      == "insurance, Norway, 10 to 4,999 staff"
  })
}

test "a choice can't have a detail that the draft has no slot for" with scenarios {
  with_server(() => {
    (office, _) = open_nordic_office()
    for (body, description) in [
      (`{industry}`, Description { region: "Norway" }),
      (`{industry}`, Description { size: mid_sized }),
      (`{region}`, Description { industry: "banking" }),
    ] {
      expect refusal(office.choose(office.draft("fjord", body), description))
        == "400 bad_description"
    }
  })
}

test "a malformed choice is refused, and never taken for no choice" with scenarios {
  with_server(() => {
    (office, _) = open_nordic_office()
    story = office.draft("fjord", three_slots)
    for body in [
      `{"industry":"finance"}`,
      `{"description":{"sector":"finance"}}`,
      `{"description":{"industry":""}}`,
      `{"description":{"size":{"max":999}}}`,
      `{"description":{"size":{"min":500,"most":999}}}`,
      `{"description":`,
    ] {
      expect office.marketer.post("{story}/preview", body).status() == 400
      expect office.editor.post("{story}/preview", body).status() == 403
    }

    expect office.marketer.get(story).text_at("status") == "draft"
  })
}

test "a chosen description can't complete the customer's name" with scenarios {
  with_server(() => {
    (office, _) = open_nordic_office()
    renamed = table_json(nordic_finance()).replace("fjord Group", "Fjord Finance")
    expect office.marketer.put("/companies", renamed).status() == 200
    story = office.draft("fjord", `Fjord {industry}`)
    expect refusal(office.choose(story, Description { industry: "finance" }))
      == "409 names_customer"
    expect office.choose(story, Description { industry: "insurance" }).status() == 200

    named = office.draft("fjord", `Fjord Finance is in {industry}`)
    expect refusal(office.choose(named, Description {})) == "409 names_customer"
    expect refusal(office.choose(named, Description { industry: "banking" })) == "409 not_true"
  })
}
