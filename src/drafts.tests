import ./descriptions { Band }

fn draft(body: Body) -> Draft {
  Draft { title: "A story", body, results: Map.of_pairs([("saved", Figure { value: 43.7 })]) }
}

fn filled(body: Body, description: Description = Description {}) -> Text {
  draft(body).wording(description).body
}

const every_slot: Body = `In {industry}, in {region}, with {size}, it saved {result:saved}%.`

test "each slot is filled from the description or a rounded result" {
  description = Description {
    industry: "insurance",
    region: "Europe",
    size: Band { min: 500, max: 999 },
  }

  expect filled(every_slot, description)
    == "In insurance, in Europe, with 500 to 999 staff, it saved 40 to 50%."
  expect filled(`{industry} / {region}`) == "an undisclosed industry / an undisclosed region"
}

test "each result's slot gets its own range, in the title and in the body" {
  results: Results = Map.of_pairs([
    ("cost", Figure { value: -43.7 }),
    ("costs", Figure { value: 1_234, digits: 2 }),
    ("size", Figure { value: 7 }),
    ("unused", Figure { value: 5_555 }),
  ])

  several = Draft {
    title: `{result:costs} in {region}`,
    body: `{result:size}|{size}|{{{result:cost}}}|{result:costs}|{result:cost}`,
    results,
  }

  expect several.wording(Description { region: "Europe" }) == Wording {
    title: "1,200 to 1,300 in Europe",
    body: `7|an undisclosed number of staff|{-50 to -40}|1,200 to 1,300|-50 to -40`,
  }
}

test "a label that looks like a slot isn't filled again" {
  expect filled(`{region}`, Description { region: `{result:saved}` }) == `{result:saved}`
}

test "a draft wants just the details that its title and body have slots for" {
  expect draft(every_slot).template().wanted()
    == Wanted { industry: true, region: true, size: true }
  expect Draft { title: `From {region}`, body: `{{size}}` }.template().wanted()
    == Wanted { region: true }
}

test "a misspelled slot is refused" {
  body: Body = each(`{name}`, `{Region}`, `{}`, `{size`, "size}", `{a{size}`, `{result:lost}`, `é{`)
  expect draft(body).template() fails error.Error { status: 400, .. }
}

test "any prose comes through unchanged once its braces are doubled" (prose: Text) {
  body = Body.of("a{prose.replace(`{`, `{{`).replace("}", "}}")}") else return
  expect filled(body) == "a{prose}"
}

test "a name is found as whole words, however it's spelled" {
  names: List<Name> = ["Ås & Co", "?!"]
  expect draft(each("At ÅS & CO's office", "a\u{30a}s\nco")).template().mentions(names)
  expect Draft { title: "Ås & Co", body: "Hello" }.template().mentions(names)
  expect not draft(each("Ås & Company", "Gås & Co", "?!")).template().mentions(names)
  expect not draft(every_slot).template().mentions(["Size", "Saved 40"])
}

// A brace is punctuation, so it doesn't keep two words apart.
table Word | text: Str {
  first    | "first"
  bank     | "bank"
  other    | "other"
  brace    | `{{`
  region   | `{region}`
  result   | `{result:saved}`
}

fn spaced(words: [Word]) -> Text { words.map(word => word.text).join(" ") }

// Whether "bank" comes right after one of `left`.
fn has_pair(words: [Word], left: [Word]) -> Bool {
  seen = words.filter(word => word is not :brace)
  for at, word in seen {
    if left.has(word) and seen.get(at + 1) == :bank { return true }
  }

  false
}

test "a name's words have to be neighbors in the title, or in the body" (
  title: [Word; 3],
  body: [Word; 4],
) {
  (names, said) = (List<Name>.filled(1, "First Bank"), Description { region: "First" })
  template = Draft { ..draft(spaced(body)), title: spaced(title) }.template()
  expect template.mentions(names) == (has_pair(title, [:first]) or has_pair(body, [:first]))
  expect template.fill(said).mentions(names)
    == (has_pair(title, [:first, :region]) or has_pair(body, [:first, :region]))
}

test "a name is found in the prose even if it touches a slot" {
  body: Body = each(`{region}Elm`, `Elm{size}`, `{region}E{{lm{size}`)
  expect draft(body).template().mentions(["Elm"])
}
