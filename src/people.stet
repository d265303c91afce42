// The routes for roles. Anyone may join, but an account can do nothing until it's given a role.
import error
import json { Json }
import server/http { Request, Response, SignedIn, Staff }
import server/verbs { Verbs }
import ./paging { Paging }
import ./state { database, Role }

pub fn add_routes(edit router: http.Router<Text>) {
  router.read("GET /me", show_self)
  router.read("GET /people", list)
  router.write("PUT /people/:id/role", set_role)
  router.write("DELETE /people/:id/role", dismiss)
}

data Person { id: Text, name: Text?, role: Role? }
Person is Json { writes_null = true }

// The name is none for the moment between a member's leaving and the removal of their role.
fn person(id: Str, take role: Role?) -> Person {
  Person { id, name: database.members().get(id)?.name, role }
}

fn show_self(caller: SignedIn<Text>) -> Person {
  person(caller.id, database.state().own_role(caller))
}

data People { people: List<Person>, next: Text? }
People is Json { writes_null = true }

fn list(admin: Staff<Text>, paging: Paging) -> People {
  page = database.state().role_page(admin, paging)
  People { people: page.items.map(((id, role)) => person(id, role)), next: page.next }
}

data Appointment is Json { role: Role }

fn set_role(admin: Staff<Text>, request: Request, id: Str, given: Appointment) -> Response {
  database.write(request, admin, (state, tx) => {
    member = error.found(tx.members.get(id))
    if given.role is :representative(customer) and not state.may_be_represented(admin, customer) {
      fail error.conflict("no customer has that id", code: "not_a_customer")
    }

    state.put_role(id, given.role)
    tx.withhold_stored_responses(id)
    http.json_of(200, Person { id, name: member.name, role: given.role })
  })
}

fn dismiss(admin: Staff<Text>, request: Request, id: Str) -> Response {
  database.write(request, admin, (state, tx) => {
    _ = error.found(tx.members.get(id))
    state.remove_role(id)
    tx.withhold_stored_responses(id)
    http.empty(204)
  })
}
