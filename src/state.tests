// These tests break each rule in `State.rules` on purpose. The routes never do, so nothing else
// would notice if a rule were weakened or removed.

// Whether the rules let an account make this edit. The account "planner" has that role.
fn is_allowed(before: State, account: Str, make_edit: fn(edit State)) -> Bool {
  role = if account == "planner" { planner_role } else { 0 }
  var after = copy before, tx = saved_state.fake_tx(account, Moment.epoch(), role)
  make_edit(edit after)
  saved_state.run_rules(before, after, edit tx)
  tx.broken_rule is none
}

test "only a planner opens a match" {
  account = each("planner", "ann", "")
  allowed = is_allowed(State {}, account, state => state.matches.put("m", Match { name: "M" }))
  expect allowed == (account == "planner")
}
