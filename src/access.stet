// Who may see and do what. Handlers read rows only through these functions, and don't test the
// caller themselves.
part of state

pub type Action = see_table | supply_table

table may(role: Role, action: Action) -> Bool {
  :marketer | :see_table or :supply_table => true
  :editor   | :see_table                  => true
  _         | _                           => false
}

// A caller whose role allows an action. Only this module can make one.
pub check Viewer { role: Role }

pub fn State.viewer(self, caller: http.SignedIn<Text>, action: Action) -> Viewer {
  @admit(caller.id, action)
}

// The same for whoever a change is made for.
pub fn State.writer(self, tx: Tx, action: Action) -> Viewer { @admit(tx.user_id, action) }

fn State.admit(self, member_id: Str, action: Action) -> Viewer {
  if @roles.get(member_id) is some(role) and may(role, action) { return Viewer { role } }
  fail error.forbidden("your role doesn't allow that", code: "not_allowed")
}

pub fn State.own_role(self, caller: http.SignedIn<Text>) -> Role? { @roles.get(caller.id) }

pub fn State.company_table(self, viewer: Viewer) -> Frozen<List<Company>> {
  require may(viewer.role, :see_table)

  @companies()
}
