// These tests break each rule in `State.rules` on purpose. The routes never do, so nothing else
// would notice if a rule were weakened or removed.
import ./samples { rates, week }

// Returns the name of the rule that the user would break by this edit, or "" if it's allowed.
fn broken_rule(before: State, user_id: Str, role: Role, make_edit: fn(edit State)) -> Text {
  var after = copy before, tx = saved_state.fake_tx(user_id, Moment.epoch(), role.level)
  make_edit(edit after)
  saved_state.run_rules(before, after, edit tx)
  tx.broken_rule?.text() else ""
}

test "only a manager sets rates" {
  role = each(Role.all)
  broken = broken_rule(State {}, "someone", role, state => state.rates.put(week, rates))
  expect broken == if role is :manager { "" } else { "only a manager sets rates" }
}
