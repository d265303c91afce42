// Who may see and do what. Handlers read rows only through these functions, and don't test the
// caller themselves.
part of state

pub fn State.own_role(self, caller: http.SignedIn<Text>) -> Role? { @roles.get(caller.id) }
