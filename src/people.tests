import server/scenarios { kill, start }
import ./scenes {
  appoint, editor_role, log_in, marketer_role, open_office, representative_role, role_path, sign_up,
  with_server,
}

with scenarios

test "a role comes from the admin, and survives a crash" {
  with_server(() => {
    mia = appoint(log_in("admin"), "mia", marketer_role)
    kill()
    start([])
    expect mia.get("/me").text_at("role") == "marketer"
    expect mia.put(role_path(mia), editor_role).status() == 403
  })
}

test "a new account has no role, and only an account can be given one" {
  with_server(() => {
    expect sign_up("sam").get("/me").json_at("role") == "null"
    expect log_in("admin").put("/people/nobody/role", editor_role).status() == 404
  })
}

test "the admin sees who has a role, and appoints representatives only of customers" {
  with_server(() => {
    office = open_office()
    rita = office.add_customer("fjord", 3)
    expect office.admin.put(role_path(rita), representative_role("birch")).status() == 409
    people = office.admin.get("/people")
    expect people.int_at("people.size") == 3 and people.contains("fjord-rep")
    expect office.editor.get("/people").status() == 403
  })
}
