// These tests break each rule in `State.rules` on purpose. The routes never do, so nothing else
// would notice if a rule were weakened or removed.
import ./samples { market }

// Returns the name of a rule that refuses this edit by `user_id`, or none if it's allowed.
fn refusal(before: State, user_id: Str, make_edit: fn(edit State)) -> Text? {
  level = if user_id == "admin" { admin_level } else { 0 }
  var after = copy before, tx = saved_state.fake_tx(user_id, Moment.epoch(), level)
  make_edit(edit after)
  saved_state.run_rules(before, after, edit tx)
  tx.broken_rule.map(rule => "{rule.text()}")
}

fn staffed() -> State {
  var state = State {}
  state.put_role("mia", :marketer)
  state.put_role("ed", :editor)
  state.put_table(Frozen.of(market()))
  state
}

test "only the admin gives out roles" {
  rule = "only the admin gives out roles"
  expect refusal(staffed(), "admin", state => state.put_role("mia", :editor)) is none
  expect refusal(staffed(), "mia", state => state.roles.remove("mia")) is none
  expect refusal(staffed(), "mia", state => state.put_role("mia", :editor)) == rule
  expect refusal(staffed(), "mia", state => state.roles.remove("ed")) == rule
}

test "only a marketer supplies the table" {
  expect refusal(staffed(), "mia", state => state.put_table(Frozen.of([]))) is none
  expect refusal(staffed(), each("ed", "admin", ""), state => state.put_table(Frozen.of([])))
    == "only a marketer supplies the table"
}
