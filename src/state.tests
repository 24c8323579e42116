// These tests break each rule in `State.rules` on purpose. The routes never do, so nothing else
// would notice if a rule were weakened or removed.

// Returns whether the rules let `user_id` make this edit, starting from a State with one matter,
// "m", in which Cora is counsel and Ed is an engineer.
fn is_allowed(user_id: Str, make_edit: fn(edit State)) -> Bool {
  var before = State {}
  team = Map<Text, Role>.of_pairs([("cora", :counsel), ("ed", :engineer)])
  before.matters.insert("m", Matter { project: "curl", team })
  var after = copy before, tx = saved_state.fake_tx(user_id, Moment.epoch())
  make_edit(edit after)
  saved_state.run_rules(before, after, edit tx)
  tx.broken_rule is none
}

test "only counsel changes a matter" {
  user = each("cora", "ed", "stranger")
  expect is_allowed(user, state => state.matters.remove("m")) == (user == "cora")
}
