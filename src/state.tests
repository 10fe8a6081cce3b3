// These tests break each rule in `State.rules` on purpose. The routes never do, so nothing else
// would notice if a rule were weakened or removed.
import ./samples { rates, week }

// Returns the name of the rule that the user would break by this edit, or "" if it's allowed.
fn broken_rule(before: State, user_id: Str, role: Role, make_edit: fn(edit State)) -> Text {
  var after = copy before, tx = saved_state.fake_tx(user_id, Moment.epoch(), role.level)
  make_edit(edit after)
  saved_state.run_rules(before, after, edit tx)
  tx.broken_rule?.text() else ""
}

test "only a manager sets rates" {
  role = each(Role.all)
  broken = broken_rule(State {}, "someone", role, state => state.rates.put(week, rates))
  expect broken == if role is :manager { "" } else { "only a manager sets rates" }
}

fn new_flock(grower: Str) -> Private<Flock> { Private(grower, Flock.new("north", week, 100)) }

// Ann has one flock, whose id is "f".
fn with_flock() -> State {
  var state = State {}
  state.flocks.put("f", new_flock("ann"))
  state
}

test "a manager adds a flock, and it stays its grower's" {
  rule = "a manager adds a flock, and it stays its grower's"
  start = with_flock()
  expect broken_rule(start, "meg", :manager, state => state.flocks.put("g", new_flock("bo"))) == ""
  expect broken_rule(start, "bo", :grower, state => state.flocks.put("g", new_flock("bo"))) == rule
  expect broken_rule(start, "meg", :manager, state => state.flocks.put("f", new_flock("bo")))
    == rule
  expect broken_rule(start, "meg", :manager, state => state.flocks.remove("f")) == rule
}
