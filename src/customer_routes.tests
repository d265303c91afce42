import server/scenarios { kill, start }
import ./scenes { open_office, role_path, with_server }

with scenarios

test "a company in the table becomes a customer once" {
  with_server(() => {
    marketer = open_office().marketer
    fjord = `{"id":"fjord","minimum_matches":3}`
    expect marketer.post("/customers", fjord.replace("3", "1")).status() == 400
    expect marketer.post("/customers", fjord).text_at("name") == "fjord Group"
    expect marketer.post("/customers", fjord).text_at("error") == "already_a_customer"
    expect marketer.post("/customers", fjord.replace("fjord", "x")).text_at("error")
      == "not_in_table"
  })
}

test "only a customer's own representative changes its number" {
  with_server(() => {
    office = open_office()
    (rita, rolf) = (office.add_customer("fjord", 3), office.add_customer("birch", 3))
    (path, five) = ("/customers/fjord/minimum", `{"minimum_matches":5}`)
    for staff in [office.marketer, office.editor, office.admin] {
      expect staff.put(path, five).status() == 403
    }

    expect rolf.put(path, five).status() == 404
    expect rita.put(path, five).status() == 200
    expect office.editor.get("/customers/fjord").int_at("minimum_matches") == 5
  })
}

test "a representative sees their own customer, until they're dismissed" {
  with_server(() => {
    office = open_office()
    (rita, _) = (office.add_customer("fjord", 3), office.add_customer("birch", 3))
    first = office.editor.get("/customers?limit=1")
    expect first.text_at("customers.0.id") == "birch"
    expect office.editor.get("/customers?from={first.text_at("next")}").text_at("customers.0.id")
      == "fjord"

    own = rita.get("/customers")
    expect own.int_at("customers.size") == 1 and own.text_at("customers.0.id") == "fjord"
    expect rita.get("/customers/birch").status() == 404
    expect rita.get("/companies").status() == 403

    expect office.admin.delete(role_path(rita)).status() == 204
    expect rita.get("/customers/fjord").status() == 403
  })
}

test "only a marketer adds a customer" {
  with_server(() => {
    office = open_office()
    for other in [office.add_customer("fjord", 3), office.editor, office.admin] {
      expect other.post("/customers", `{"id":"birch","minimum_matches":3}`).status() == 403
    }
  })
}

test "only a marketer sets the spare, which is saved and leaves the agreed number alone" {
  with_server(() => {
    office = open_office()
    rita = office.add_customer("fjord", 3)
    for other in [rita, office.editor, office.admin] {
      expect other.put("/customers/fjord/spare", `{"spare":2}`).status() == 403
    }

    expect office.marketer.put("/customers/birch/spare", `{"spare":2}`).status() == 404
    expect rita.get("/customers/fjord").int_at("spare") == 0
    office.set_spare(2)
    kill()
    start([])
    saved = rita.get("/customers/fjord")
    expect saved.int_at("spare") == 2 and saved.int_at("minimum_matches") == 3
    expect rita.put("/customers/fjord/minimum", `{"minimum_matches":5}`).int_at("spare") == 2
  })
}

test "the spare is a whole number from 0 to 20,000" {
  with_server(() => {
    office = open_office()
    _ = office.add_customer("fjord", 20_000)
    for body in [`{"spare":-1}`, `{"spare":20001}`, `{"spare":1.5}`, `{"spare":null}`, `{}`] {
      expect office.marketer.put("/customers/fjord/spare", body).status() == 400
    }

    office.set_spare(20_000)
    office.set_spare(0)
  })
}
