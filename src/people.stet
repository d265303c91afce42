// The routes for roles. Anyone may join, but an account can do nothing until it's given a role.
import error
import json { Json }
import server/http { Request, Response, SignedIn, Staff }
import server/verbs { Verbs }
import ./state { database, Role }

pub fn add_routes(edit router: http.Router<Text>) {
  router.read("GET /me", show_self)
  router.write("PUT /people/:id/role", set_role)
}

data Person { id: Text, role: Role? }
Person is Json { writes_null = true }

fn show_self(caller: SignedIn<Text>) -> Person {
  Person { id: caller.id, role: database.state().own_role(caller) }
}

data Appointment is Json { role: Role }

fn set_role(admin: Staff<Text>, request: Request, id: Str, given: Appointment) -> Response {
  database.write(request, admin, (state, tx) => {
    _ = error.found(tx.members.get(id))
    state.put_role(id, given.role)
    tx.withhold_stored_responses(id)
    http.json_of(200, Person { id, role: given.role })
  })
}
