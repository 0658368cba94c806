import server/private_rows { Private }
import ../../share/sample_prices { usual_prices }
import ../entry { Message }
import ../testing/saved_packs { closed, five_pack }
import ../testing/writes { broken_by, is_allowed, may_change }

test "nobody erases a pack" {
  kept =
    each(five_pack([]), five_pack([:removed]), five_pack([:questioned]), closed(five_pack([]), 270))
  expect broken_by(each("tess", "ann", "bo"), kept, db => db.packs.remove("1"))
    == "no pack is ever erased"
}

test "only a trainer adds a pack, which is unused, isn't hers and has that day's prices" {
  expect is_allowed("tess", db => db.packs.put("2", Private("bo", five_pack([]))))
  expect not is_allowed(each("ann", "bo"), db => db.packs.put("2", Private("bo", five_pack([]))))
  expect not is_allowed("tess", db => db.packs.put("2", Private("tess", five_pack([]))))
  expect not is_allowed("tess", db => db.packs.put("2", Private("bo", five_pack([:confirmed]))))

  var mispriced = five_pack([])
  mispriced.purchase.prices = usual_prices("2026-01-01")
  expect not is_allowed("tess", db => db.packs.put("2", Private("bo", mispriced)))
}

test "nobody changes whose a pack is, or what was paid" {
  expect not is_allowed("tess", db => db.packs.put("1", Private("bo", five_pack([]))))
  var cheaper = five_pack([])
  cheaper.purchase.paid = 100
  expect not may_change(each("tess", "ann"), five_pack([]), cheaper)
}

test "nobody rewrites a session, or puts words in the other's mouth" {
  var asked = five_pack([:questioned])
  asked.sessions[0].messages.push(Message { author: :client, text: "Why?", at: Moment.epoch() })
  expect may_change("ann", five_pack([:questioned]), asked)
  expect not may_change("tess", five_pack([:questioned]), asked)
  expect not may_change(each("tess", "ann"), asked, each(five_pack([:questioned]), five_pack([])))

  var renamed = copy asked
  renamed.sessions[0].note = "Something else"
  expect not may_change("tess", asked, renamed)
  expect not may_change("ann", five_pack([:removed]), five_pack([:confirmed]))
}

test "a session is saved with the time that it was recorded, which never changes" {
  var mistimed = five_pack([:unconfirmed])
  mistimed.sessions[0].recorded_at =
    each(none, some(Moment.epoch() - 1s), some(Moment.epoch() + 1s))
  expect not may_change("tess", each(five_pack([]), five_pack([:unconfirmed])), mistimed)
}

test "each side changes only its own part" {
  (user_id, was) = (each("ann", "bo", "tess"), five_pack([:questioned]))
  expect may_change(user_id, was, five_pack([:confirmed])) == (user_id == "ann")
  expect may_change(user_id, was, Pack { ..was, is_stop_requested: true }) == (user_id == "ann")
  expect may_change(user_id, was, five_pack([:removed])) == (user_id == "tess")
  expect may_change(user_id, was, five_pack([:questioned, :unconfirmed])) == (user_id == "tess")
  expect may_change(user_id, five_pack([]), closed(five_pack([]), 270)) == (user_id == "tess")
  expect not may_change(user_id, was, five_pack([:unconfirmed]))
  expect not may_change(user_id, was, five_pack([:questioned, :confirmed]))
}
