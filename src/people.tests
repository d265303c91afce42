import server/scenarios { kill, start }
import ./scenes { appoint, editor_role, log_in, marketer_role, role_path, sign_up, with_server }

with scenarios

test "a role comes from the admin, and survives a crash" {
  with_server(() => {
    mia = appoint(log_in("admin"), "mia", marketer_role)
    kill()
    start([])
    expect mia.get("/me").text_at("role") == "marketer"
    expect mia.put(role_path(mia), editor_role).status() == 403
  })
}

test "a new account has no role, and only an account can be given one" {
  with_server(() => {
    expect sign_up("sam").get("/me").json_at("role") == "null"
    expect log_in("admin").put("/people/nobody/role", editor_role).status() == 404
  })
}
