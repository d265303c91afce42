import server/scenarios
import ./samples { market, with_fjord_named }
import ./scenes { open_office, sign_up, table_json, with_server }

with scenarios

test "a marketer supplies the table, and only staff can read it" {
  with_server(() => {
    office = open_office()
    expect office.editor.get("/companies").body == table_json(market())
    expect office.editor.put("/companies", table_json([])).status() == 403
    expect sign_up("sam").get("/companies").status() == 403

    expect office.supply(market()[..2]).int_at("companies") == 2
    expect office.marketer.get("/companies").body == table_json(market()[..2])
  })
}

test "a table with a bad or a repeated row is refused whole" {
  with_server(() => {
    marketer = open_office().marketer
    good = table_json(market())
    for (from, to, field) in [
      (`"staff":700`, `"staff":0`, "companies[1].staff"),
      (`["shipping","transport"]`, `[]`, "companies[4].industry"),
      (`"Spain"`, `" Spain"`, "companies[2].region[0]"),
      (`"id":"keel"`, `"id":"a/b"`, "companies[4].id"),
      (`"id":"keel"`, `"id":"fjord"`, "companies[4]"),
    ] {
      reply = marketer.put("/companies", good.replace(from, to))
      expect reply.status() == 400 and reply.text_at("field") == field
    }

    expect marketer.get("/companies").body == good
  })
}

test "a customer follows a change of name, and can't start afresh under another id" {
  with_server(() => {
    office = open_office()
    rita = office.add_customer("fjord", 3)
    renamed = with_fjord_named("Polaris", market())
    office.supply(renamed)
    expect rita.get("/customers/fjord").text_at("name") == "Polaris"

    story = office.draft("fjord", each("About Polaris", "About Fjord Group"))
    expect office.marketer.post("{story}/preview", "").text_at("error") == "names_customer"

    for table in [table_json(renamed), table_json(market())] {
      reply = office.marketer.put("/companies", table.replace(`"id":"fjord"`, `"id":"new"`))
      expect reply.text_at("error") == "customer_moved" and reply.text_at("field") == "companies[0]"
    }
  })
}

test "an invisible character doesn't let a company be listed twice, or a customer start afresh" {
  with_server(() => {
    office = open_office()
    _ = office.add_customer("fjord", 2)
    twin = Company { ..market()[0], id: "twin", name: "\u{feff}fjord Group" }
    expect office.marketer.put("/companies", table_json(market() + [twin])).text_at("error")
      == "listed_twice"
    expect office.marketer.put("/companies", table_json([twin] + market()[1..])).text_at("error")
      == "customer_moved"
  })
}
