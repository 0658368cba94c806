import ../testing/saved_packs { closed, five_pack, repaid }
import ../testing/writes { may_change }

test "a closed pack's sessions and refund never change, and an old one isn't made owed" {
  (user_id, pack) = (each("tess", "ann"), five_pack([:confirmed]))
  for now in [
    closed(five_pack([:removed]), 270),
    closed(five_pack([:questioned]), 210),
    closed(five_pack([:confirmed, :unconfirmed]), 210),
    closed(pack, 209.99),
    closed(pack, 210, is_tracked: false),
    Pack { ..closed(pack, 210), is_stop_requested: true },
    Pack { ..pack, payout: Payout { at: Moment.epoch() + 1s, refund: 210, is_tracked: true } },
  ] {
    expect not may_change(user_id, closed(pack, 210), now)
  }

  expect not may_change(user_id, closed(pack, 210, is_tracked: false), closed(pack, 210))
  expect not may_change(user_id, pack, repaid([:unconfirmed]))
}

test "nobody rewrites or erases a payment, or brings one back" {
  (user_id, was) = (each("tess", "ann"), repaid([:confirmed]))
  for now in [repaid([]), repaid([:confirmed], amount: 99), repaid([:confirmed], note: "Cash")] {
    expect not may_change(user_id, was, now)
  }

  expect not may_change(user_id, repaid([:removed]), was)
}

test "each side changes only its own part of a payment" {
  (user_id, was) = (each("ann", "bo", "tess"), repaid([:unconfirmed]))
  expect may_change(user_id, was, repaid([each(:confirmed, :questioned)])) == (user_id == "ann")
  expect may_change(user_id, was, repaid([:removed])) == (user_id == "tess")
  expect may_change(user_id, was, repaid([:unconfirmed, :unconfirmed])) == (user_id == "tess")
  expect not may_change(user_id, was, repaid([:unconfirmed, :confirmed]))
  expect not may_change(user_id, repaid([:questioned]), was)
}
