// Tests of the whole server. Each route's own tests are beside its module.
import tasks
import server/access_test { Customer }
import server/request_search
import server/scenarios { Reply, TestClient, anonymous, day, wait }
import ./companies { Company }
import ./descriptions { Band, Description }
import ./samples { banking, company, market, market_filters, norway }
import ./scenes {
  Office, Piece, appoint, draft_json, log_in, open_office, representative_role, role_path, sign_up,
  table_json, three_slots, with_server,
}

with scenarios

// Whether a reader would take `words`, which filled one slot, to be true of `company`. This goes by
// the published text alone, and calls none of the server's code.
fn could_be(words: Str, company: Company) -> Bool {
  if words.starts_with("an undisclosed") { return true }
  match words.replace(",", "").words().list() {
    ["fewer", "than", limit, "staff"] => company.staff < number(limit)
    [least, "or", "more", "staff"] => company.staff >= number(least)
    [least, "to", most, "staff"] => number(least) <= company.staff <= number(most)
    else => (company.industry + company.region).any(label => label == words)
  }
}

fn number(word: Str) -> Int { word.to_int() else panic("it isn't a number") }

// The labels that a reader finds the story under, by trying each one in the table.
fn labels_found(id: Str) -> List<Text> {
  paths = market_filters().filter(path => anonymous().get(path).contains(id))
  paths.map(path => path.cut('=').1?.replace("%20", " ") else panic("it has a filter"))
}

test "a reader who remembers every piece is left with enough companies, the customer among them" {
  (minimum, first) = (each(2..=5), each(0..3))
  with_server(() => {
    office = open_office()
    rita = office.add_customer("fjord", minimum)
    slots = [`{industry}`, `{region}`, `{size}`, `{size}|{industry}|{region}`]
    var suspects = market()
    for body in slots[first..] + slots[..first] {
      piece = office.approved(rita, body)
      id = piece.publish(office.editor).text_at("id")
      for words in anonymous().get("/published/{id}").text_at("body").split('|') {
        suspects.retain(company => could_be(words, company))
      }

      for label in labels_found(id) { suspects.retain(company => could_be(label, company)) }
      expect suspects.size >= minimum and suspects.any(company => company.id == "fjord")
      expect suspects.size == rita.get("/customers/fjord").int_at("matches")
      expect piece.withdraw(rita).status() == 200
    }
  })
}

fn publish_once(office: Office, piece: Piece) -> Reply {
  piece.publish(office.editor.with_header("idempotency-key", piece.path))
}

// This runs many times, each with a different crash, power loss or disk fault inside `simulate`.
test "whatever fails, a release is kept with what it made known, and its rival is refused" {
  with_server(() => {
    office = open_office()
    rita = office.add_customer("fjord", 3)
    pieces = [office.approved(rita, `{industry}`), office.approved(rita, `{region}`)]
    replies = simulate(() => tasks.map_index(2, i => publish_once(office, pieces[i])))

    published = anonymous().get("/published")
    expect published.int_at("stories.size") == rita.get("/customers/fjord").int_at("known.size")
    for reply in replies {
      if reply.end is :status(200) { expect published.contains(reply.text_at("id")) }
    }

    retries = tasks.map_index(2, i => publish_once(office, pieces[i]).status())
    expect retries.sorted() == [200, 409]
    expect anonymous().get("/published").int_at("stories.size") == 1
  })
}

test "a story that's revised as it's published never goes out in unapproved words" {
  with_server(() => {
    office = open_office()
    piece = office.approved(office.add_customer("fjord", 3), "Approved")
    statuses = simulate(only: [], () => tasks.map_index(2, i => {
      if i == 0 { return piece.publish(office.editor).status() }
      office.marketer.put(piece.path, draft_json("Not approved")).status()
    }))

    expect statuses.sorted() == [200, 409]
    article = anonymous().get(piece.path.replace("stories", "published"))
    expect if statuses[0] == 200 {
      article.text_at("body") == "Approved"
    } else {
      article.status() == 404
    }
  })
}

// The access test and the search each set up several customers, who share one office.
fn with_office(scene: fn()) {
  with_server(() => {
    _ = open_office()
    scene()
  })
}

// The sample table, with a company for each name that a customer may be given.
fn shared_table() -> List<Company> {
  market() + access_test.names.map(name => company(name, banking, norway, 700))
}

// Makes a customer with a story at each stage. The published ones don't have its name in them.
fn set_up_customer(name: Str) -> Customer {
  office = Office { admin: log_in("admin"), marketer: log_in("mia"), editor: log_in("edda") }
  office.supply(shared_table())
  representative = office.add_customer(name, 2)
  leaver = appoint(office.admin, "{name}-leaver", representative_role(name))
  pieces = List.filled_by(5, i => {
    office.preview(office.draft(name, if i < 3 { "Private to {name}" } else { `In {region}` }))
  })

  expect office.marketer.put(pieces[0].path, draft_json("Revised for {name}")).status() == 200
  for piece in pieces[2..] { expect piece.approve(representative).status() == 200 }
  for piece in pieces[3..] { expect piece.publish(office.editor).status() == 200 }
  expect pieces[4].withdraw(representative).status() == 200

  chosen = Description { industry: "banking", region: "Norway", size: Band { min: 500, max: 999 } }
  expect office.choose(office.draft(name, three_slots), chosen).status() == 200
  Customer {
    people: [representative],
    staff: [office.marketer, office.editor, office.admin],
    staff_only: [
      "/people/*",
      "/companies",
      "POST /customers",
      "PUT /customers/:company/spare",
      "POST /customers/:company/stories",
      "PUT DELETE /stories/:id",
      "GET /stories/:id/options",
      "POST /stories/:id/preview",
      "POST /stories/:id/publication",
    ],
    leavers: [(leaver, office.admin.new_request("DELETE", role_path(leaver), ""))],
  }
}

test "each route keeps customers apart" {
  set_time_limit(5m)
  access_test.run(with_office, set_up_customer, [:shared("/published/*")])
}

// This sends thousands of generated requests, and fails if one breaks a rule in state.stet, causes
// a panic or gets a 500.
test "no sequence of requests breaks a rule" (seed: request_search.Seed) {
  request_search.run(with_office, seed, set_up_customer)
}

test "an old session needs the password to delete the account" {
  with_server(() => {
    ann = sign_up("ann")
    wait(day)
    expect ann.delete("/me").status() == 403
    expect ann.call("DELETE", "/me", `{"password":"ann password"}`).status() == 204
  })
}
