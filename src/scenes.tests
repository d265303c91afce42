// Helpers for the tests that run the real server on a simulated network, disk and clock.
import json
import server/scenarios { Reply, TestClient, anonymous, as_user, wait }
import ./companies { Company, Labels, Name }
import ./descriptions { Description }
import ./main
import ./samples { market, nordic_finance, twins }

pub fn with_server(scene: fn()) {
  scenarios.run(main.main, settings: ["ADMIN_NAME=admin", "ADMIN_PASSWORD=admin password"], scene)
}

fn enter(path: Str, name: Str) -> TestClient {
  as_user(name).with_login(anonymous().post(path, "name={name}&password={name}+password", :form))
}

pub fn sign_up(name: Str) -> TestClient { enter("/join", name) }
pub fn log_in(name: Str) -> TestClient { enter("/login", name) }

pub fn role_path(person: TestClient) -> Text { "/people/{person.get("/me").text_at("id")}/role" }

// Signs someone up, and has the admin give them a role.
pub fn appoint(admin: TestClient, name: Str, role: Str) -> TestClient {
  person = sign_up(name)
  expect admin.put(role_path(person), role).status() == 200
  person
}

pub const marketer_role = `{"role":"marketer"}`
pub const editor_role = `{"role":"editor"}`

pub fn table_json(companies: [Company]) -> Text { "\{\"companies\":{json.encode(copy companies)}}" }

pub data Office { admin: TestClient, marketer: TestClient, editor: TestClient }

// Appoints a marketer and an editor, and supplies the sample table.
pub fn open_office() -> Office {
  admin = log_in("admin")
  marketer = appoint(admin, "mia", marketer_role)
  office = Office { admin, marketer, editor: appoint(admin, "edda", editor_role) }
  office.supply(market())
  office
}

// Replaces the table, which has to be accepted.
pub fn Office.supply(self, table: [Company]) -> ignorable Reply {
  reply = @marketer.put("/companies", table_json(table))
  expect reply.status() == 200
  reply
}

pub fn representative_role(customer: Str) -> Text {
  json.object().object("role", json.object().put("representative", customer)).finish()
}

// Makes a company a customer, and returns its representative.
pub fn Office.add_customer(self, id: Str, minimum: Int) -> TestClient {
  new = json.object().put("id", id).put("minimum_matches", minimum).finish()
  expect @marketer.post("/customers", new).status() == 201
  appoint(@admin, "{id}-rep", representative_role(id))
}

// An office with the table of Nordic finance, and the representative of Fjord, which has agreed
// to 3.
pub fn open_nordic_office() -> (Office, TestClient) {
  office = open_office()
  office.supply(nordic_finance())
  rita = office.add_customer("fjord", 3)
  (office, rita)
}

// An office with the table of `twins`, and the representative of Fjord, which has agreed to 2.
pub fn open_twin_office(
  name: Name,
  industry: Labels = ["insurance"],
  region: Labels = ["Nordic"],
) -> (Office, TestClient) {
  office = open_office()
  office.supply(twins(name, industry, region))
  rita = office.add_customer("fjord", 2)
  (office, rita)
}

pub const three_slots = `{industry}, {region}, {size}`

// Sets Fjord's spare.
pub fn Office.set_spare(self, spare: Int) {
  body = json.object().put("spare", spare).finish()
  expect @marketer.put("/customers/fjord/spare", body).int_at("spare") == spare
}

// A draft with one result, which is called `saved`.
pub fn draft_json(body: Str, title: Str = "A story") -> Text {
  results = json.object().object("saved", json.object().put("value", 43.7))
  json.object().put("title", title).put("body", body).object("results", results).finish()
}

// Saves a draft, and returns the story's path.
pub fn Office.draft(self, customer: Str, body: Str, title: Str = "A story") -> Text {
  path_of(@marketer.post("/customers/{customer}/stories", draft_json(body, title)))
}

pub fn path_of(story: Reply) -> Text { "/stories/{story.text_at("id")}" }

// A story's path, and a request body that names its preview.
pub data Piece { path: Text, preview: Text }

pub fn piece_of(story: Reply) -> Piece {
  preview = json.object().put("preview", story.text_at("preview.id")).finish()
  Piece { path: path_of(story), preview }
}

pub fn Office.preview(self, path: Str) -> Piece { piece_of(@marketer.post("{path}/preview", "")) }

pub fn Office.choose(self, story: Str, description: Description) -> Reply {
  @marketer.post("{story}/preview", json.object().put("description", description).finish())
}

pub fn Piece.approve(self, by: TestClient) -> Reply { by.post("{@path}/approval", @preview) }
pub fn Piece.publish(self, by: TestClient) -> Reply { by.post("{@path}/publication", @preview) }
pub fn Piece.withdraw(self, by: TestClient) -> Reply { by.delete("{@path}/publication") }

// Takes a new story about the representative's customer as far as its approval.
pub fn Office.approved(
  self,
  representative: TestClient,
  body: Str,
  title: Str = "A story",
) -> Piece {
  customer = representative.get("/customers").text_at("customers.0.id")
  piece = @preview(@draft(customer, body, title))
  expect piece.approve(representative).status() == 200
  piece
}

// The same, as far as its publication. Then a second passes, so that the next story is newer.
pub fn Office.published(
  self,
  representative: TestClient,
  body: Str,
  title: Str = "A story",
) -> ignorable Piece {
  piece = @approved(representative, body, title)
  expect piece.publish(@editor).status() == 200
  wait(1s)
  piece
}

// Has a preview approved and published, and returns the reply to its publication.
pub fn Office.release(self, representative: TestClient, piece: Piece) -> ignorable Reply {
  expect piece.approve(representative).status() == 200
  reply = piece.publish(@editor)
  expect reply.status() == 200
  reply
}

pub fn refusal(reply: Reply) -> Text { "{reply.status()} {reply.text_at("error")}" }

// ## Reading the public list

pub fn browse(query: Str) -> Reply { anonymous().get("/published?{query}") }

pub fn titles(page: Reply) -> Text {
  expect page.status() == 200
  List.filled_by(page.int_at("stories.size"), i => page.text_at("stories.{i}.title")).join(" ")
}

// The titles on a page that has to be the last.
pub fn listed(query: Str) -> Text {
  page = browse(query)
  expect page.json_at("next") == "null"
  titles(page)
}
