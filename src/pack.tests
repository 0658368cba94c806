import ../share/sample_prices { day }
import ./testing/saved_packs { five_pack }

test "every session counts toward the refund, unless it's been removed" {
  pack = five_pack([:unconfirmed, :confirmed, :questioned, :removed])
  expect pack.used() == 3 and pack.refund() == 90
}

test "a full pack takes no more sessions, but a removed one frees its place" {
  var pack = five_pack([:confirmed, :confirmed, :removed, :questioned, :unconfirmed])
  pack.record(day("2027-02-09"), "", Moment.epoch())
  expect pack.record(day("2027-02-10"), "", Moment.epoch()) fails e
    and e.message == "This pack has no sessions left."
}

test "a session can be on the day of the purchase, but not before it" {
  var pack = five_pack([])
  pack.record(day("2027-02-01"), "", Moment.epoch())
  expect pack.record(day("2027-01-31"), "", Moment.epoch()) fails _
}

test "closing fixes the refund, and happens once" {
  var pack = five_pack([:confirmed, :unconfirmed, :removed])
  at = Moment.epoch() + 72h
  expect pack.close(at - 1ms, false, none) fails _
  pack.close(at, false, none)
  expect pack.payout == Payout { at, refund: 150, is_tracked: true }
  expect pack.close(at, false, none) fails _
}

test "a session that an earlier build saved is old enough, until its client is enabled" {
  var pack = five_pack([:unconfirmed])
  pack.sessions[0].recorded_at = none
  at = Moment.epoch()
  expect pack.close(at, true, none) fails _
  expect pack.close(at, false, at - 71h) fails _
  pack.close(at, false, each(none, some(at - 72h)))
}
