import server/private_rows { Private }
import ../entry { Status }
import ../testing/saved_packs { closed, five_pack, voided }
import ../testing/writes { broken_in, is_allowed, may_change }

test "a pack is closed with no question open and the right refund, and is never reopened" {
  (confirmed, disputed) = (five_pack([:confirmed]), five_pack([:questioned]))
  expect may_change("tess", confirmed, closed(confirmed, 210))
  expect not may_change("tess", disputed, closed(disputed, 210))
  expect not may_change("tess", confirmed, closed(confirmed, each(209.99, 210.01)))
  expect not may_change("tess", confirmed, closed(confirmed, 210, is_tracked: false))
  expect not may_change("tess", closed(confirmed, 210), confirmed)
}

test "a pack isn't closed with an unconfirmed session that's under 72 hours old" {
  var pack = five_pack([:confirmed, :unconfirmed, :removed])
  (age, may_close) = each<(Duration?, Bool)>(
    (some(-1h), false),
    (some(72h - 1ms), false),
    (some(72h), true),
    (none, true),
  )
  pack.sessions[1].recorded_at = age.map(it => Moment.epoch() - it)
  expect may_change("tess", pack, closed(pack, 150)) == may_close
}

test "enabling a client gives them 72 hours for an unconfirmed session, however old" {
  var pack = five_pack([each(Status.unconfirmed, Status.confirmed)]), before = State {}
  pack.sessions[0].recorded_at = each(none, some(Moment.epoch() - 1000h))
  age = each(72h - 1ms, 72h)
  before.packs.insert("1", Private("ann", pack))
  before.enabled_at.insert("ann", Moment.epoch() - age)
  broken = broken_in(before, "tess", db => db.packs.put("1", Private("ann", closed(pack, 210))))
  expect (broken == "") == (age == 72h or pack.sessions[0].status is :confirmed)
}

test "only a trainer voids a pack, which is open and unused, and then never changes" {
  (unused, used) = (five_pack([:removed]), five_pack([:removed, :confirmed]))
  expect may_change("tess", unused, voided(unused))
  expect not may_change(each("ann", "bo"), unused, voided(unused))
  expect not may_change("tess", used, voided(used))
  expect not may_change("tess", unused, voided(closed(unused, 270)))
  expect not may_change("tess", unused, voided(unused, at: Moment.epoch() - 1s))
  expect not may_change("tess", unused, voided(unused, currency: :eur))
  expect not may_change("tess", voided(unused), unused)
  expect not may_change("ann", voided(unused), Pack { ..voided(unused), is_stop_requested: true })
  expect not is_allowed("tess", db => db.packs.put("2", Private("bo", voided(five_pack([])))))
}
