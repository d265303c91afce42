import json
import server/scenarios { anonymous }
import ./companies { Label, Labels }
import ./descriptions { Band }
import ./samples { company, nordic_finance, twins, with_fjord_named }
import ./scenes {
  Office, open_nordic_office, open_twin_office, piece_of, refusal, three_slots, with_server,
}

const mid_sized = Band { min: 500, max: 999 }
const nordic_insurer = Description { industry: "insurance", region: "the Nordics", size: mid_sized }
const norwegian_firm = Description { industry: "finance", region: "Norway", size: mid_sized }
const norwegian_insurer = Description { industry: "insurance", region: "Norway", size: mid_sized }

test "a chosen description is previewed, approved and published" with scenarios {
  with_server(() => {
    (office, rita) = open_nordic_office()
    chosen = `{"industry":"finance","region":"Norway","size":{"min":500,"max":999}}`
    story = office.draft("fjord", three_slots)
    shown = office.marketer.post("{story}/preview", "\{\"description\":{chosen}}")
    expect shown.json_at("preview.description") == chosen and shown.int_at("preview.matches") == 3
    expect piece_of(shown).approve(rita).status() == 200
    expect piece_of(shown).publish(office.editor).text_at("preview.body")
      == "finance, Norway, 500 to 999 staff"
  })
}

test "a detail that's left out of a choice is undisclosed, and a band may have no upper end"
    with scenarios {
  with_server(() => {
    (office, _) = open_nordic_office()
    story = office.draft("fjord", three_slots)
    for (description, words, matches) in [
      (
        Description { industry: "finance" },
        "finance, an undisclosed region, an undisclosed number of staff",
        8,
      ),
      (
        Description {},
        "an undisclosed industry, an undisclosed region, an undisclosed number of staff",
        8,
      ),
      (
        Description { ..norwegian_firm, size: Band { min: 500, max: none } },
        "finance, Norway, 500 or more staff",
        4,
      ),
    ] {
      shown = office.choose(story, description)
      expect shown.text_at("preview.body") == words and shown.int_at("preview.matches") == matches
    }
  })
}

test "a choice ends an approval, and isn't remembered for the next preview" with scenarios {
  with_server(() => {
    (office, rita) = open_nordic_office()
    story = office.approved(rita, three_slots).path
    for no_choice in ["", `{}`, `{"description":null}`] {
      expect office.choose(story, norwegian_firm).text_at("status") == "previewed"
      expect office.marketer.post("{story}/preview", no_choice).text_at("preview.body")
        == "insurance, Norway, 10 to 4,999 staff"
    }
  })
}

test "a choice is refused for the first reason that applies, and the approval stands"
    with scenarios {
  with_server(() => {
    (office, rita) = open_nordic_office()
    piece = office.approved(rita, three_slots)
    office.set_spare(2)
    for (description, expected) in [
      (Description { size: Band { min: 800, max: 999 } }, "400 bad_description"),
      (Description { size: Band { min: 1, max: none } }, "400 bad_description"),
      (Description { size: Band { min: 1_000, max: 499 } }, "400 bad_description"),
      (Description { size: Band { min: 1, max: Int.max_value() } }, "400 bad_description"),
      (Description { industry: "banking" }, "409 not_true"),
      (Description { industry: "Norway" }, "409 not_true"),
      (Description { size: Band { min: 10, max: 49 } }, "409 not_true"),
      (norwegian_insurer, "409 too_few_matches"),
      (nordic_insurer, "409 uses_spare"),
    ] {
      expect refusal(office.choose(piece.path, description)) == expected
    }

    office.set_spare(0)
    expect piece.publish(office.editor).text_at("preview.body")
      == "insurance, Norway, 10 to 4,999 staff"
  })
}

test "a choice can't have a detail that the draft has no slot for" with scenarios {
  with_server(() => {
    (office, _) = open_nordic_office()
    for (body, description) in [
      (`{industry}`, Description { region: "Norway" }),
      (`{industry}`, Description { size: mid_sized }),
      (`{region}`, Description { industry: "banking" }),
    ] {
      expect refusal(office.choose(office.draft("fjord", body), description))
        == "400 bad_description"
    }
  })
}

test "a malformed choice is refused, and never taken for no choice" with scenarios {
  with_server(() => {
    (office, _) = open_nordic_office()
    story = office.draft("fjord", three_slots)
    for body in [
      `{"industry":"finance"}`,
      `{"description":{"sector":"finance"}}`,
      `{"description":{"industry":""}}`,
      `{"description":{"size":{"max":999}}}`,
      `{"description":{"size":{"min":500,"most":999}}}`,
      `{"description":`,
    ] {
      expect office.marketer.post("{story}/preview", body).status() == 400
      expect office.editor.post("{story}/preview", body).status() == 403
    }

    expect office.marketer.get(story).text_at("status") == "draft"
  })
}

test "a chosen description can't complete the customer's name" with scenarios {
  with_server(() => {
    (office, _) = open_nordic_office()
    office.supply(with_fjord_named("Fjord Finance", nordic_finance()))
    story = office.draft("fjord", `Fjord {industry}`)
    expect refusal(office.choose(story, Description { industry: "finance" }))
      == "409 names_customer"
    expect office.choose(story, Description { industry: "insurance" }).status() == 200

    named = office.draft("fjord", `Fjord Finance is in {industry}`)
    expect refusal(office.choose(named, Description {})) == "409 names_customer"
    expect refusal(office.choose(named, Description { industry: "banking" })) == "409 not_true"
  })
}

// ## The options

data Listed is json.Json { description: Description, matches: Int }

// Each of a story's options in words, with its matches.
fn Office.options(self, story: Str) -> List<Text> {
  listed = json.decode_strict<List<Listed>>(@marketer.get("{story}/options").json_at("options"))
  listed.map(option => {
    said = option.description
    "{said.industry_words()}, {said.region_words()}, {said.size_words()} ({option.matches})"
  })
}

fn Office.has_one_option(self, story: Str, description: Description, matches: Int) -> Bool {
  @marketer.get("{story}/options").json_at("options")
    == "[{json.encode(Listed { description, matches })}]"
}

test "only a marketer sees the options, and looking changes nothing" with scenarios {
  with_server(() => {
    (office, rita) = open_nordic_office()
    story = office.approved(rita, three_slots).path
    before = rita.get(story).body
    expect office.options(story) == [
      "insurance, Norway, 10 to 4,999 staff (3)",
      "insurance, the Nordics, 500 to 999 staff (3)",
      "finance, Norway, 500 to 999 staff (3)",
    ]

    expect rita.get(story).body == before
    for other in [rita, office.editor, office.admin] {
      expect other.get("{story}/options").status() == 403
    }
  })
}

test "the options keep the spare" with scenarios {
  with_server(() => {
    (office, _) = open_nordic_office()
    story = office.draft("fjord", three_slots)
    office.set_spare(2)
    expect office.options(story) == [
      "insurance, the Nordics, 10 to 4,999 staff (5)",
      "finance, Norway, 10 to 4,999 staff (5)",
      "finance, the Nordics, 500 to 999 staff (6)",
    ]

    office.set_spare(100)
    expect office.options(story) == ["finance, the Nordics, 10 to 4,999 staff (8)"]
  })
}

test "a customer with none to spare can have more pieces that rule nobody out" with scenarios {
  with_server(() => {
    (office, rita) = open_nordic_office()
    first = piece_of(office.choose(office.draft("fjord", three_slots), nordic_insurer))
    office.release(rita, first)
    expect first.withdraw(rita).status() == 200
    office.set_spare(2)

    second = office.approved(rita, `{region}`)
    expect office.has_one_option(second.path, Description { region: "the Nordics" }, 3)
    expect second.publish(office.editor).text_at("preview.body") == "the Nordics"

    _ = rita.put("/customers/fjord/minimum", `{"minimum_matches":4}`)
    third = office.draft("fjord", three_slots)
    expect refusal(office.marketer.get("{third}/options")) == "409 too_few_matches"
  })
}

test "the options and their matches count what's already known" with scenarios {
  with_server(() => {
    (office, rita) = open_nordic_office()
    broad = Description { ..nordic_insurer, industry: "finance" }
    first = piece_of(office.choose(office.draft("fjord", three_slots), broad))
    office.release(rita, first)
    office.set_spare(1)

    (size, industry) = (office.draft("fjord", `{size}`), office.draft("fjord", `{industry}`))
    expect office.has_one_option(size, Description { size: mid_sized }, 6)
    expect office.has_one_option(industry, Description { industry: "finance" }, 6)
    expect refusal(office.choose(industry, Description { industry: "insurance" }))
      == "409 uses_spare"
  })
}

test "the options are refused as a preview is, except for the customer's name" with scenarios {
  with_server(() => {
    (office, rita) = open_nordic_office()
    named = office.draft("fjord", "About Fjord Group")
    expect office.has_one_option(named, Description {}, 8)

    piece = office.approved(rita, three_slots)
    expect piece.publish(office.editor).status() == 200
    expect refusal(office.marketer.get("{piece.path}/options")) == "409 already_released"

    office.supply(nordic_finance()[1..])
    expect refusal(office.marketer.get("{named}/options")) == "409 not_in_table"
    expect office.marketer.get("/stories/unknown/options").status() == 404
  })
}

const insurer_in = `An insurer in {region} cut its costs.`

test "a label with the customer's name in it is neither offered nor picked" with scenarios {
  with_server(() => {
    (office, rita) = open_twin_office("Zurich", region: ["Zurich", "Switzerland"])
    story = office.draft("fjord", insurer_in)
    expect office.has_one_option(story, Description { region: "Switzerland" }, 2)
    expect refusal(office.choose(story, Description { region: "Zurich" })) == "409 names_customer"

    // The story still comes under that label, as one about its twin would.
    piece = office.preview(story)
    expect piece.approve(rita).text_at("preview.body") == "An insurer in Switzerland cut its costs."
    regions = piece.publish(office.editor).json_at("preview.labels.region")
    expect json.decode<List<Text>>(regions).sorted() == ["Switzerland", "Zurich"]
    expect anonymous().get("/published?region=Zurich").int_at("stories.size") == 1
  })
}

test "a detail is undisclosed if its only label has the customer's name" with scenarios {
  with_server(() => {
    (office, _) = open_twin_office("Zurich", region: ["Zurich"])
    story = office.draft("fjord", insurer_in)
    expect office.has_one_option(story, Description {}, 2)
    expect office.marketer.post("{story}/preview", "").text_at("preview.body")
      == "An insurer in an undisclosed region cut its costs."
  })
}

test "a label isn't picked if the customer's name is one of its words" with scenarios {
  with_server(() => {
    (office, _) = open_twin_office("Cloud", industry: ["cloud software", "software"])
    story = office.draft("fjord", `A firm in {industry}.`)
    expect office.marketer.post("{story}/preview", "").text_at("preview.body")
      == "A firm in software."
  })
}

test "a label stays out of a story once the customer has had it as a name" with scenarios {
  with_server(() => {
    region: Labels = ["Zurich", "Switzerland"]
    (office, rita) = open_twin_office("Alpine", region: region)
    piece = office.approved(rita, `An insurer in {region}.`)
    expect rita.get(piece.path).text_at("preview.body") == "An insurer in Zurich."
    for name in ["Zurich", "Alpine"] {
      office.supply(twins(name, region: region))
      expect refusal(piece.publish(office.editor)) == "409 names_customer"
    }

    expect office.has_one_option(piece.path, Description { region: "Switzerland" }, 2)
    expect office.marketer.post("{piece.path}/preview", "").text_at("preview.body")
      == "An insurer in Switzerland."
  })
}

test "a label with the customer's name is refused even if the prose would hide it" with scenarios {
  with_server(() => {
    (office, _) = open_twin_office("Zurich", region: ["Zurich", "Switzerland"])
    story = office.draft("fjord", `{region}ers`)
    expect refusal(office.choose(story, Description { region: "Zurich" })) == "409 names_customer"
    expect office.marketer.post("{story}/preview", "").text_at("preview.body") == "Switzerlanders"
  })
}

test "an option is refused at the preview if the service's own words are the name" with scenarios {
  with_server(() => {
    (office, _) = open_twin_office("Staff")
    story = office.draft("fjord", `A firm with {size}.`)
    expect office.has_one_option(story, Description { size: Band { min: 100, max: 249 } }, 2)
    expect refusal(office.marketer.post("{story}/preview", "")) == "409 names_customer"
    expect refusal(office.choose(story, Description {})) == "409 names_customer"
  })
}

// ## A slow model, which calls none of the code that it checks

// Few choices, so that companies are often alike. The labels overlap without nesting, so a narrower
// one may fit more companies, and one list has a label twice.
const label_lists: [Labels; 4] = [["a", "c"], ["b", "c"], ["c", "a", "c"], ["a"]]
type Small = Int where 0 <= it <= 3
data Sketch { industry: Small, region: Small, staff: Small }

fn Sketch.company(self) -> Company {
  company("any", label_lists[@industry], label_lists[@region], [9, 10, 50, 100_000][@staff])
}

const edges = [1, 10, 50, 100, 250, 500, 1_000, 2_500, 5_000, 10_000, 25_000, 50_000, 100_000]

// A description, as places in a row's labels and in `edges`. A place past the end is no limit.
data Places { industry: Int, region: Int, low: Int, high: Int }

fn Places.description(self, row: Company) -> Description {
  band = Band { min: edges[@low], max: edges.get(@high).map(edge => edge - 1) }
  Description {
    industry: row.industry.get(@industry),
    region: row.region.get(@region),
    size: if @high - @low == edges.size { none } else { band },
  }
}

fn Places.is_within(self, other: Places) -> Bool {
  @industry <= other.industry
    and @region <= other.region
    and @low >= other.low
    and @high <= other.high
}

fn is_true_of(said: Description, row: Company) -> Bool {
  (said.industry is none or row.industry.any(label => label == said.industry))
    and (said.region is none or row.region.any(label => label == said.region))
    and (said.size?.min else row.staff) <= row.staff <= (said.size?.max else row.staff)
}

fn true_places(row: Company, wanted: Wanted) -> List<Places> {
  var found = List<Places>()
  for industry in 0..=row.industry.size {
    for region in 0..=row.region.size {
      for low in 0..edges.size {
        for high in low + 1..=edges.size { found.push(Places { industry, region, low, high }) }
      }
    }
  }

  found.filter(places => {
    said = places.description(row)
    is_true_of(said, row)
      and (wanted.industry or said.industry is none)
      and (wanted.region or said.region is none)
      and (wanted.size or said.size is none)
  })
}

// The companies that fit `said` and all that's known.
fn Subject.left_by(self, said: Description) -> Int {
  pieces = [said]
    + @customer.descriptions
    + @customer.labels.industries.map(industry => Description { industry })
    + @customer.labels.regions.map(region => Description { region })
  @companies.value.count(row => pieces.all(piece => is_true_of(piece, row)))
}

fn Subject.seems_safe(self, said: Description) -> Bool {
  left = @left_by(said)
  left >= @customer.minimum
    and (left >= @customer.minimum + @customer.spare or left == @left_by(Description {}))
}

// The model's labels are single letters, and a name is the same letter as a capital.
fn Subject.could_choose(self, said: Description) -> Bool {
  names = ([@customer.name] + @customer.former_names).map(name => name.lower_ascii())
  @seems_safe(said) and not names.any(name => said.industry == name or said.region == name)
}

fn Subject.model_options(self, wanted: Wanted) -> List<Description> {
  safe = true_places(@row, wanted).filter(places => @could_choose(places.description(@row)))
  ranked = safe.sorted_by(places => {
    said = places.description(@row)
    unsaid = [said.industry is none, said.region is none, said.size is none].count(it => it)
    alone = @companies.value.count(row => is_true_of(said, row))
    (unsaid, alone, places.industry, places.region, places.high - places.low, places.low)
  })

  var options = List<Description>()
  for at, places in ranked {
    if not ranked[..at].any(earlier => earlier.is_within(places)) {
      options.push(places.description(@row))
    }
  }

  options
}

// A story: the spare that's set first, its slots, and which of its options is published.
data Turn { spare: Small, wanted: Wanted, taken: Small }

test "the options, the pick and each choice agree with the model, over a series of pieces" (
  first_rows: [Sketch; 4],
  more_rows: List<Sketch>,
  caution: Small,
  turns: [Turn; 3],
  was_listed: Bool,
  name: Small,
  former_name: Small,
) {
  rows = first_rows.map(it => it.company()) + more_rows.map(it => it.company())
  var customer = Customer {
    name: ["any", "any", "A", "B"][name],
    former_names: [["other", "other", "A", "C"][former_name]],
    minimum: 2 + caution,
  }

  if was_listed { customer.labels.regions.extend(rows[0].region.last_items(1)) }

  var subject = Subject { customer, row: rows[0], companies: Frozen.of(rows) }
  for Turn { spare, wanted, taken } in turns {
    subject.customer.spare = spare
    for places in true_places(subject.row, wanted) {
      said = places.description(subject.row)
      if subject.could_choose(said) {
        subject.check_choice(said, wanted)
      } else {
        expect subject.check_choice(said, wanted) fails error.Error { status: 409, .. }
      }
    }

    expected = subject.model_options(wanted)
    if expected.is_empty() {
      expect subject.options(wanted) fails error.Error { status: 409, .. }
      return
    }

    expect subject.options(wanted).map(option => (option.description, option.matches))
      == expected.map(said => (said, subject.left_by(said)))
    expect subject.pick(wanted) == expected[0]
    subject.customer.descriptions.push(expected[taken % expected.size])
  }
}
