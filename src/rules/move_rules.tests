import server/private_rows { Private }
import ../entry { Status }
import ../testing/saved_packs { five_pack }
import ../testing/writes { broken_in, may_change }

// A pack whose one session has been moved to that place.
fn moved_to(pack_id: Str, position: Int = 0, status: Status = :removed) -> Pack {
  var pack = five_pack([status])
  pack.sessions[0].moved_to = Place { pack_id, position }
  pack
}

// A pack whose sessions all came from the first on that pack.
fn moved_from(pack_id: Str, statuses: [Status] = [:unconfirmed], note: Str = "") -> Pack {
  var pack = five_pack(statuses)
  for edit session in pack.sessions {
    session.note = note
    session.moved_from = Place { pack_id, position: 0 }
  }

  pack
}

// Whether Tess may change Ann's pack "1" and Bo's pack "2" together.
fn may_change_both(was: (Pack, Pack), now: (Pack, Pack)) -> Bool {
  var before = State {}
  before.packs.insert("1", Private("ann", was.0))
  before.packs.insert("2", Private("bo", was.1))
  broken = broken_in(before, "tess", db => {
    db.packs.put("1", Private("ann", now.0))
    db.packs.put("2", Private("bo", now.1))
  })

  broken == ""
}

test "a move changes both packs, and the session then counts exactly once" {
  (counting, unused) = (five_pack([:confirmed]), five_pack([]))
  expect may_change_both((counting, unused), (moved_to("2"), moved_from("1")))
  for now in [
    (moved_to("2"), unused),
    (counting, moved_from("1")),
    (five_pack([:removed]), moved_from("1")),
    (moved_to("2"), five_pack([:unconfirmed])),
    (moved_to("2", status: :confirmed), moved_from("1")),
    (moved_to("2", position: 1), moved_from("1")),
    (moved_to("2"), moved_from("1", [:unconfirmed, :unconfirmed])),
    (moved_to("2"), moved_from("1", note: "Something else")),
  ] {
    expect not may_change_both((counting, unused), now)
  }
}

test "a move brings back no removed session, and needs a new one on another pack" {
  moved = (moved_to("2"), moved_from("1"))
  expect not may_change_both((five_pack([:removed]), five_pack([])), moved)
  expect not may_change_both((five_pack([:confirmed]), five_pack([:unconfirmed])), moved)

  var within = moved_to("1", position: 1)
  within.sessions += moved_from("1").sessions
  expect not may_change("tess", five_pack([:confirmed]), within)
}

test "where a session was moved from or to is never rewritten" {
  user_id = each("tess", "ann")
  expect not may_change(user_id, moved_to("2"), each(moved_to("3"), five_pack([:removed])))
  expect not may_change(user_id, moved_from("2"), each(moved_from("3"), five_pack([:unconfirmed])))
  expect may_change("ann", moved_from("2"), moved_from("2", [:confirmed]))
  expect may_change("tess", moved_from("2"), moved_from("2", [:removed]))
}
