// How a pack may change once it's closed. State.rules applies these to every write. They don't use
// Payout's methods, so that a mistake in one of those isn't in its rule too.
import ./payout { Payout }
import ./pack { Pack }
import ./pack_rules
import ./roles { Role }

// Whether all that has changed is where a tracked refund has gone, and the count of mails.
pub fn only_settles(was: Pack, now: Pack) -> Bool {
  (some(earlier), some(later)) = (was.payout, now.payout) else return false
  was.voiding is none
    and now == Pack { ..was, payout: now.payout, recent_alerts: now.recent_alerts }
    and (later.at, later.refund) == (earlier.at, earlier.refund)
    and earlier.is_tracked
    and later.is_tracked
}

// Payments and their messages are only ever added at the end.
pub fn keeps_payments(was: Payout, now: Payout) -> Bool {
  was.payments.size <= now.payments.size and every i in 0..was.payments.size {
    now.payments[i].amount == was.payments[i].amount
      and pack_rules.continues(was.payments[i].entry, now.payments[i].entry)
  }
}

// Whether all that has changed is for `side` to change.
pub fn is_part_of(side: Role, was: Payout, now: Payout) -> Bool {
  (side == :trainer or now.transfers == was.transfers) and every i in 0..now.payments.size {
    if i < was.payments.size {
      pack_rules.is_step_by(side, was.payments[i].entry, now.payments[i].entry)
    } else {
      side == :trainer
        and now.payments[i].entry.status == :unconfirmed
        and now.payments[i].entry.messages.is_empty()
    }
  }
}
