// Each of these plays a scene twice, with one secret changed, and fails if any route sends an
// outsider something different. That covers representatives' routes, cursors and refusals too.
import server/scenarios { TestClient, anonymous }
import server/two_worlds
import ./samples { market, market_filters, shipping }
import ./scenes { Office, draft_json, open_office, path_of, role_path, sign_up, with_server }

with scenarios

test "outsiders can't tell that a story is waiting to be published" {
  two_worlds.run(with_server, worlds => {
    office = open_office()
    (rita, rolf) = (office.add_customer("fjord", 3), office.add_customer("birch", 3))
    _ = worlds.secretly(
      owner: office.marketer,
      outsiders: [rolf, sign_up("sam"), anonymous()],
      () => office.preview(office.draft("fjord", `In {region}`)).approve(rita),
    )
  })
}

const every_slot = `In {region}, with {size}, it saved {result:saved}%.`

// A reader, an account with no role, and the representative of Birch, which has a published story.
fn Office.outsiders(self) -> List<TestClient> {
  rolf = @add_customer("birch", 3)
  @published(rolf, `In {region}`)
  [rolf, sign_up("sam"), anonymous()]
}

// Sends the writes for which two_worlds can't make up arguments. It compares their replies.
fn try_changing(outsiders: [TestClient], story: Str) {
  for outsider in outsiders {
    _ = outsider.put(story, draft_json("Changed"))
    _ = outsider.delete("{story}/approval")
    _ = outsider.delete(story)
  }
}

test "outsiders can't tell a result's later digits, its name, or one that has no slot" {
  other = draft_json(every_slot)
    .replace("43.7", `49.9999},"margin":{"value":12`)
    .replace("result:saved", "result:cut")
    .replace(`"saved"`, `"cut"`)

  two_worlds.run(with_server, worlds => {
    office = open_office()
    (rita, outsiders) = (office.add_customer("fjord", 3), office.outsiders())
    story = office.draft("fjord", "To be revised")
    _ = worlds.secretly_either(
      owner: office.marketer,
      outsiders,
      () => office.marketer.put(story, draft_json(every_slot)),
      () => office.marketer.put(story, other),
    )

    try_changing(outsiders, path_of(office.release(rita, office.preview(story))))
  })
}

// The region stays as it is, since Birch's story gives a region, and so its count includes Fjord.
test "outsiders can't tell the customer's name, or more of its row than was published" {
  fjord = market()[0]
  other =
    each(Company { ..fjord, name: "Polaris" }, Company { ..fjord, industry: shipping, staff: 501 })
  two_worlds.run(with_server, worlds => {
    office = open_office()
    (rita, outsiders) = (office.add_customer("fjord", 3), office.outsiders())
    _ = worlds.secretly_either(
      owner: office.marketer,
      outsiders,
      () => office.supply(market()),
      () => office.supply([other] + market()[1..]),
    )

    try_changing(outsiders, office.published(rita, every_slot).path)
    worlds.also_get(market_filters())
  })
}

test "outsiders can't tell which of two customers a story is about" {
  two_worlds.run(with_server, worlds => {
    office = open_office()
    (rita, tor) = (office.add_customer("fjord", 3), office.add_customer("troll", 3))
    outsiders = office.outsiders()
    story = worlds.secretly_either(
      owner: office.marketer,
      outsiders,
      () => office.release(rita, office.preview(office.draft("fjord", every_slot))),
      () => office.release(tor, office.preview(office.draft("troll", every_slot))),
    )

    try_changing(outsiders, path_of(story))
    worlds.also_get(market_filters() + ["/published?limit=1", "/published?region=Europe&limit=1"])
  })
}

test "outsiders can't tell that a company is a customer" {
  two_worlds.run(with_server, worlds => {
    office = open_office()
    outsiders = office.outsiders()
    _ = worlds.secretly(
      owner: office.marketer,
      outsiders,
      () => office.marketer.post("/customers", `{"id":"fjord","minimum_matches":3}`),
    )

    try_changing(outsiders, "/stories/{outsiders[0].get("/published").text_at("stories.0.id")}")
    worlds.also_get(["/customers?limit=1"])
  })
}

test "outsiders who missed a story can't tell that it was withdrawn" {
  two_worlds.run(with_server, worlds => {
    office = open_office()
    (rita, outsiders) = (office.add_customer("fjord", 3), office.outsiders())
    office.published(rita, "One")
    story = worlds.secretly(owner: office.marketer, outsiders, () => {
      piece = office.preview(office.draft("fjord", every_slot))
      office.release(rita, piece)
      piece.withdraw(rita)
    })

    office.published(rita, "Two")
    try_changing(outsiders, path_of(story))
    rita_role = role_path(rita)
    for outsider in outsiders { _ = outsider.delete(rita_role) }
    worlds.also_get(market_filters() + ["/published?limit=2"])
  })
}
