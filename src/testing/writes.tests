// Trying an edit against `State.rules`. The tests in src/rules break each rule on purpose. The
// mutations never do, so nothing else would notice if a rule were weakened or removed.
import server/private_rows { Private }
import server/saved_state
import ../../share/sample_prices { usual_prices }
import ../pack { Pack }
import ../roles { Role }
import ../state { State }
import ./saved_packs { five_pack }

// Returns the name of the rule that an edit breaks, or "". It starts from the usual prices and a
// pack of Ann's. Tess is the only trainer.
pub fn broken_by(user_id: Str, anns: Pack, make_edit: fn(edit State)) -> Text {
  var before = State {}
  before.price_lists.insert(0, usual_prices())
  before.packs.insert("1", Private("ann", anns))
  broken_in(before, user_id, make_edit)
}

pub fn broken_in(before: State, user_id: Str, make_edit: fn(edit State)) -> Text {
  role: Role = if user_id == "tess" { :trainer } else { :client }
  var after = copy before, tx = saved_state.fake_tx(user_id, Moment.epoch(), role.rank())
  make_edit(edit after)
  saved_state.run_rules(before, after, edit tx)
  if tx.broken_rule is some(rule) { "{rule.text()}" } else { "" }
}

pub fn is_allowed(user_id: Str, make_edit: fn(edit State)) -> Bool {
  broken_by(user_id, five_pack([]), make_edit) == ""
}

pub fn may_change(user_id: Str, was: Pack, now: Pack) -> Bool {
  broken_by(user_id, was, db => db.packs.put("1", Private("ann", now))) == ""
}
