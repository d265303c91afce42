import tasks
import server/scenarios { anonymous, kill, start }
import ./companies { Company, Labels }
import ./samples { market, twins, with_fjord_named }
import ./scenes {
  Piece, appoint, draft_json, editor_role, open_nordic_office, open_office, open_twin_office,
  refusal, representative_role, role_path, three_slots, with_server,
}

with scenarios

test "only a customer's own representative approves its preview, or takes that back" {
  with_server(() => {
    office = open_office()
    (rita, rolf) = (office.add_customer("fjord", 3), office.add_customer("birch", 3))
    piece = office.preview(office.draft("fjord", `In {region}`))
    for staff in [office.marketer, office.editor, office.admin] {
      expect piece.approve(staff).status() == 403
    }

    expect piece.approve(rolf).status() == 404
    expect piece.approve(rita).text_at("status") == "approved"
    expect rolf.delete("{piece.path}/approval").status() == 404
    expect rita.delete("{piece.path}/approval").text_at("status") == "previewed"
  })
}

test "an approval is for the words that were read" {
  with_server(() => {
    office = open_office()
    rita = office.add_customer("fjord", 3)
    first = office.preview(office.draft("fjord", `In {region}`))
    expect first.approve(rita).status() == 200

    expect office.marketer.put(first.path, draft_json("Other words")).text_at("status") == "draft"
    expect first.approve(rita).status() == 404
    second = office.preview(first.path)
    expect first.approve(rita).text_at("error") == "preview_changed"
    expect second.approve(rita).text_at("preview.body") == "Other words"
  })
}

test "only an editor publishes, and only what's approved, which is then final" {
  with_server(() => {
    office = open_office()
    rita = office.add_customer("fjord", 3)
    piece = office.preview(office.draft("fjord", `In {region}`))
    expect piece.publish(office.editor).text_at("error") == "not_approved"

    _ = piece.approve(rita)
    for other in [office.marketer, rita, office.admin] {
      expect piece.publish(other).status() == 403
    }

    expect Piece { ..piece, preview: `{"preview":"x"}` }.publish(office.editor).text_at("error")
      == "preview_changed"
    expect piece.publish(office.editor).text_at("status") == "published"

    for reply in [
      office.marketer.put(piece.path, draft_json("Other words")),
      office.marketer.post("{piece.path}/preview", ""),
      office.marketer.delete(piece.path),
      piece.approve(rita),
      rita.delete("{piece.path}/approval"),
      piece.publish(office.editor),
    ] {
      expect reply.text_at("error") == "already_released"
    }
  })
}

test "an approval lapses when its giver no longer represents the customer" {
  with_server(() => {
    office = open_office()
    rita = office.add_customer("fjord", 3)
    piece = office.approved(rita, `In {region}`)
    change = match each("dismissed", "made editor", "left") {
      "dismissed" => office.admin.delete(role_path(rita))
      "made editor" => office.admin.put(role_path(rita), editor_role)
      else => rita.delete("/me")
    }

    expect change.status() < 300
    expect piece.publish(office.editor).text_at("error") == "not_approved"
  })
}

test "a second approval replaces the first, even if its giver then loses the role" {
  with_server(() => {
    (office, rita) = open_twin_office("Alpine")
    second = appoint(office.admin, "rolf", representative_role("fjord"))
    piece = office.approved(rita, `In {region}`)
    expect piece.approve(second).status() == 200
    expect office.admin.put(role_path(second), editor_role).status() == 200

    expect rita.get(piece.path).text_at("status") == "approved"
    expect refusal(piece.publish(office.editor)) == "409 not_approved"
    office.release(rita, piece)
  })
}

test "of two pieces that are only safe apart, one is published and the other is broadened" {
  with_server(() => {
    office = open_office()
    rita = office.add_customer("fjord", 3)
    pieces = [office.approved(rita, `{industry}`), office.approved(rita, `{region}`)]
    replies = simulate(only: [], () => tasks.map_index(2, i => pieces[i].publish(office.editor)))
    (won, lost) = if replies[0].status() == 200 { (0, 1) } else { (1, 0) }
    expect replies[won].text_at("preview.body") == ["insurance", "Norway"][won]
    expect replies[lost].text_at("error") == "too_few_matches"

    again = office.preview(pieces[lost].path)
    _ = again.approve(rita)
    expect again.publish(office.editor).text_at("preview.body")
      == ["an undisclosed industry", "Europe"][lost]
  })
}

fn market_with_move(id: Str, region: Labels) -> List<Company> {
  market().map(row => if row.id == id { Company { ..row, region } } else { row })
}

test "a release goes by the table and the agreed number as they are then" {
  with_server(() => {
    office = open_office()
    rita = office.add_customer("fjord", 3)
    piece = office.approved(rita, `{region}`)
    for (table, code) in [
      (copy market()[..4], "too_few_matches"),
      (copy market()[1..], "not_in_table"),
      (market_with_move("fjord", ["Peru"]), "no_longer_true"),
    ] {
      office.supply(table)
      expect piece.publish(office.editor).text_at("error") == code
    }

    office.supply(market())
    _ = rita.put("/customers/fjord/minimum", `{"minimum_matches":4}`)
    expect piece.publish(office.editor).text_at("error") == "too_few_matches"
    _ = rita.put("/customers/fjord/minimum", `{"minimum_matches":3}`)
    expect piece.publish(office.editor).status() == 200
  })
}

test "a customer that has outgrown an earlier piece gets one that's true of it now" {
  with_server(() => {
    (office, rita) = open_twin_office("Alpine")
    var table = twins("Alpine")
    table.push(Company { ..table[1], id: "third", name: "Third" })
    office.supply(table)
    expect rita.get(office.published(rita, `{size}`).path).text_at("preview.body")
      == "100 to 249 staff"

    table[0].staff = 300
    office.supply(table)
    second = rita.get(office.published(rita, `{size}`).path)
    expect second.text_at("preview.body") == "100 to 499 staff"
      and second.int_at("preview.matches") == 2
  })
}

test "a withdrawn piece still counts as known" {
  with_server(() => {
    office = open_office()
    rita = office.add_customer("fjord", 3)
    (first, second) = (office.approved(rita, `{industry}`), office.approved(rita, `{region}`))
    expect first.withdraw(rita).text_at("error") == "not_published"
    expect first.publish(office.editor).status() == 200
    expect first.withdraw(office.marketer).status() == 403
    expect first.withdraw(office.add_customer("birch", 2)).status() == 404
    expect first.withdraw(each(rita, office.editor)).text_at("status") == "withdrawn"

    kill()
    start([])
    expect office.marketer.delete(first.path).text_at("error") == "already_released"
    expect first.publish(office.editor).text_at("error") == "already_released"
    expect second.publish(office.editor).text_at("error") == "too_few_matches"
    expect office.marketer.post("{second.path}/preview", "").text_at("preview.body") == "Europe"
  })
}

test "a label that a piece came under is counted in a later table, even after its withdrawal" {
  with_server(() => {
    office = open_office()
    rita = office.add_customer("fjord", 3)
    (first, second) = (office.approved(rita, `{industry}`), office.approved(rita, `{industry}`))
    expect first.publish(office.editor).text_at("preview.body") == "insurance"
    if each(false, true) { expect first.withdraw(rita).status() == 200 }
    kill()
    start([])

    // There are still three insurers, but Olive is no longer in Europe.
    office.supply(market_with_move("olive", ["Peru"]))
    expect rita.get("/customers/fjord").int_at("matches") == 2
    expect rita.get(second.path).int_at("preview.matches") == 2
    expect second.publish(office.editor).text_at("error") == "too_few_matches"
    expect office.marketer.get("{second.path}/options").text_at("error") == "too_few_matches"
    expect office.marketer.post("{second.path}/preview", "").text_at("error") == "too_few_matches"

    office.supply(market())
    expect second.publish(office.editor).int_at("preview.matches") == 3
  })
}

test "a representative sees what's known, and how many companies a preview would leave" {
  with_server(() => {
    office = open_office()
    rita = office.add_customer("fjord", 3)
    (first, second) = (office.approved(rita, `{industry}`), office.approved(rita, `{region}`))
    expect rita.get("/customers/fjord").int_at("matches") == 7
    expect rita.get(second.path).int_at("preview.matches") == 3

    _ = first.publish(office.editor)
    expect rita.get("/customers/fjord").json_at("known") == `[{"industry":"insurance"}]`
    expect rita.get(second.path).int_at("preview.matches") == 1
    expect rita.get(second.path).int_at("preview.minimum_matches") == 3

    // Without Olive, there are two insurers. The release's own count stays as it was.
    office.supply(market().filter(row => row.id != "olive"))
    expect rita.get("/customers/fjord").int_at("matches") == 2
    expect rita.get(first.path).int_at("preview.matches") == 3
  })
}

test "a story isn't published if the customer has since taken a name that's in it" {
  with_server(() => {
    office = open_office()
    rita = office.add_customer("fjord", 3)
    (named, other) = (office.approved(rita, "Project Polaris"), office.approved(rita, "A project"))
    office.supply(with_fjord_named("Polaris", market()))
    expect named.publish(office.editor).text_at("error") == "names_customer"
    expect other.publish(office.editor).status() == 200
  })
}

test "a story stays up if the customer later takes a name that's in it" {
  with_server(() => {
    (office, rita) = open_twin_office("Alpine")
    body = "Project Polaris cut costs."
    page = office.published(rita, body).path.replace("stories", "published")
    before = anonymous().get(page)
    expect before.text_at("body") == body

    office.supply(twins("Polaris"))
    expect anonymous().get(page).body == before.body
    again = office.draft("fjord", body)
    expect refusal(office.marketer.post("{again}/preview", "")) == "409 names_customer"
  })
}

test "a release goes by the spare as it is then, and the approval outlasts a refusal" {
  with_server(() => {
    (office, rita) = open_nordic_office()
    piece = office.approved(rita, three_slots)
    office.set_spare(1)
    expect piece.publish(office.editor).status() == 409
    expect piece.publish(office.editor).text_at("error") == "uses_spare"
    expect rita.get("/customers/fjord").int_at("known.size") == 0

    // The spare is checked last.
    _ = rita.put("/customers/fjord/minimum", `{"minimum_matches":4}`)
    expect piece.publish(office.editor).text_at("error") == "too_few_matches"
    _ = rita.put("/customers/fjord/minimum", `{"minimum_matches":3}`)

    office.set_spare(0)
    expect piece.publish(office.editor).text_at("status") == "published"
  })
}

test "a piece that rules nobody out is published whatever the spare, which its release records" {
  with_server(() => {
    (office, rita) = open_nordic_office()
    office.set_spare(100)
    piece = office.approved(rita, three_slots)
    expect piece.publish(office.editor).text_at("preview.body")
      == "finance, the Nordics, 10 to 4,999 staff"

    office.set_spare(1)
    expect rita.get(piece.path).int_at("preview.spare") == 100
  })
}

test "of two pieces that only keep the spare apart, just one is published" {
  with_server(() => {
    (office, rita) = open_nordic_office()
    office.set_spare(2)
    pieces = [office.approved(rita, `{industry}`), office.approved(rita, `{region}`)]
    replies = simulate(only: [], () => tasks.map_index(2, i => pieces[i].publish(office.editor)))
    (won, lost) = if replies[0].status() == 200 { (0, 1) } else { (1, 0) }
    expect replies[won].status() == 200 and replies[lost].text_at("error") == "uses_spare"
    expect rita.get("/customers/fjord").int_at("matches") == 5
  })
}

test "a spare that's set as a piece is published either stops it, or comes after it" {
  with_server(() => {
    (office, rita) = open_nordic_office()
    piece = office.approved(rita, three_slots)
    replies = simulate(only: [], () => tasks.map_index(2, i => {
      if i == 0 { return piece.publish(office.editor) }
      office.marketer.put("/customers/fjord/spare", `{"spare":1}`)
    }))

    if replies[0].status() == 200 {
      expect replies[0].int_at("preview.spare") == 0 and replies[1].int_at("matches") == 3
    } else {
      expect replies[0].text_at("error") == "uses_spare" and replies[1].int_at("matches") == 8
    }

    expect rita.get("/customers/fjord").int_at("spare") == 1
  })
}
