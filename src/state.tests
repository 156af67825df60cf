// These tests break each rule in `State.rules` on purpose. The routes never do, so nothing else
// would notice if a rule were weakened or removed.

// Returns the name or the message of the rule that `user_id` breaks by this edit, or "" if none.
fn broken_rule(before: State, user_id: Str, make_edit: fn(edit State)) -> Text {
  var after = copy before, tx = saved_state.fake_tx(user_id, Moment.epoch())
  make_edit(edit after)
  saved_state.run_rules(before, after, edit tx)
  if tx.broken_rule is some(rule) { "{rule.text()}" } else { "" }
}

fn add_farm(edit state: State, id: Str, founder: Str) {
  state.farms.put(id, Private(id, Farm("Home Farm", founder)))
}

test "a farm's row belongs to it" {
  misfiled = Private("other", Farm("Home Farm", "ann"))
  expect broken_rule(State {}, "ann", state => state.farms.put("home", misfiled))
    == "a farm's row belongs to it, and is never removed"
}

test "a member can start 20 farms" {
  expect broken_rule(
    State {},
    "ann",
    state => for i in 0..20 { add_farm(edit state, "{i}", "ann") },
  ) == ""
  expect broken_rule(
    State {},
    "ann",
    state => for i in 0..21 { add_farm(edit state, "{i}", "ann") },
  ) == "You can start at most 20 farms."
}
