import server/members
import server/private_rows { Private }
import ../../share/sample_prices { usual_prices }
import ../roles { Role }
import ../state { database }
import ../testing/saved_packs { closed, five_pack }
import ../testing/writes { broken_in, is_allowed }

test "only a trainer can set someone else's name" {
  expect is_allowed(each("ann", "tess"), db => db.names.put("ann", "Ann"))
  expect not is_allowed("bo", db => db.names.put("ann", "Ann"))
}

test "not even a trainer changes someone else's name, or removes it from their pack" {
  var before = State {}
  for id in ["ann", "bo"] { before.names.insert(id, "As invited") }
  before.packs.insert("1", Private("ann", five_pack([])))
  expect broken_in(before, "ann", db => db.names.put("ann", "Di")) == ""
  expect broken_in(before, "tess", db => db.names.remove("bo")) == ""

  rule = "nobody changes someone else's name, or removes it while they have a pack"
  for id in ["ann", "bo"] {
    expect broken_in(before, "tess", db => db.names.put(id, "Di")) == rule
  }

  expect broken_in(before, "tess", db => db.names.remove("ann")) == rule
}

test "only a trainer restarts a client's hours, from now, and she can't take that back" {
  expect is_allowed("tess", db => db.enabled_at.put("ann", Moment.epoch()))
  expect not is_allowed("ann", db => db.enabled_at.put("ann", Moment.epoch()))
  expect not is_allowed("tess", db => db.enabled_at.put("ann", Moment.epoch() - 1s))

  var before = State {}
  before.packs.insert("1", Private("ann", five_pack([])))
  id = each("ann", "bo")
  before.enabled_at.insert(id, Moment.epoch())
  expect (broken_in(before, "tess", db => db.enabled_at.remove(id)) == "") == (id == "bo")
}

test "a disabled client gets no new pack or session, and isn't held to an unconfirmed one" {
  var tx = saved_state.fake_tx("tess", Moment.epoch() + 100h, Role.trainer.rank())
  id = members.add_account(edit tx, "bo@example.com", members.no_password(), database)
    .to_member().id
  is_disabled = each(true, false)
  if is_disabled {
    members.disable(edit tx, id, members.allowed_by_app(), database)
  }

  var before = State {}, longer = five_pack([:unconfirmed, :unconfirmed])
  longer.sessions[1].recorded_at = tx.now
  before.price_lists.insert(0, usual_prices())
  before.packs.insert("1", Private(id, five_pack([:unconfirmed])))
  before.packs.insert("2", Private(id, five_pack([:confirmed])))
  (pack_id, pack, is_harmless) = each(
    ("3", five_pack([]), false),
    ("1", longer, false),
    ("1", closed(five_pack([:unconfirmed]), 210), false),
    ("1", five_pack([:removed]), true),
    ("2", closed(five_pack([:confirmed]), 210), true),
  )

  var after = copy before
  after.packs.put(pack_id, Private(id, pack))
  saved_state.run_rules(before, after, edit tx)
  expect (tx.broken_rule is none) == (is_harmless or not is_disabled)
}
