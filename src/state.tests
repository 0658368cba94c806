// These tests break each rule in `State.rules` on purpose. The mutations never do, so nothing else
// would notice if a rule were weakened or removed. The same works for a rule that you add.
import ../share/price_list { usual_prices }

// Returns whether the rules let `user_id` make this edit, starting from a State that has one
// price list.
fn is_allowed(user_id: Str, role: Int = 0, make_edit: fn(edit State)) -> Bool {
  var before = State {}
  before.price_lists.insert(0, usual_prices())
  var after = copy before, tx = saved_state.fake_tx(user_id, Moment.epoch(), role)
  make_edit(edit after)
  saved_state.run_rules(before, after, edit tx)
  tx.broken_rule is none  // It's an Error, whose text() is the rule's message, or else its name.
}

test "only a trainer can set someone else's name" {
  expect is_allowed("ann", current => current.names.put("ann", "Ann"))
  expect not is_allowed("bo", current => current.names.put("ann", "Ann"))
  expect is_allowed("bo", Role.trainer.rank(), current => current.names.put("ann", "Ann"))
}

test "published prices are never rewritten" {
  expect not is_allowed("ann", current => current.price_lists.remove(0))
  expect not is_allowed("ann", current => current.price_lists.put(0, usual_prices("2026-01-01")))
}
