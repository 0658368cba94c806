// The rules about a pack that's no longer open, and about the payments of its refund.
import server/saved_state { Tx }
import ../pack { Pack }
import ../payout { Payout }
import ../roles { Role }
import ../state { State }
import ./changes { all_closed_edits, all_edits, inside }
import ./entry_rules
import ./pack_rules

pub fn apply(before: State, after: State, edit tx: Tx) {
  user_id = tx.user_id

  kept_ended_packs = tx.keeps_rule(
    "a void pack never changes, and a closed one only in where its tracked refund has gone",
    all_edits(before, after, (was, now) => {
      pack_rules.is_open(inside(was)) or only_settles(inside(was), inside(now))
    }),
  )
  proved require kept_ended_packs

  kept_payments = tx.keeps_rule(
    "nobody rewrites a payment, or what was said about it",
    all_closed_edits(before, after, (_, was, now) => keeps_payments(was, now)),
  )
  proved require kept_payments

  kept_payment_sides = tx.keeps_rule(
    "only its client confirms or questions a payment, and only a trainer records or removes one",
    all_closed_edits(before, after, (owner, was, now) => {
      is_part_of(if owner == user_id { :client } else { :trainer }, was, now)
    }),
  )
  proved require kept_payment_sides
}

// Whether all that has changed is where a tracked refund has gone, and the count of mails.
fn only_settles(was: Pack, now: Pack) -> Bool {
  (some(earlier), some(later)) = (was.payout, now.payout) else return false
  was.voiding is none
    and now == Pack { ..was, payout: now.payout, recent_alerts: now.recent_alerts }
    and (later.at, later.refund) == (earlier.at, earlier.refund)
    and earlier.is_tracked
    and later.is_tracked
}

// Payments and their messages are only ever added at the end.
pub fn keeps_payments(was: Payout, now: Payout) -> Bool {
  was.payments.size <= now.payments.size and every i in 0..was.payments.size {
    now.payments[i].amount == was.payments[i].amount
      and entry_rules.continues(was.payments[i].entry, now.payments[i].entry)
  }
}

// Whether all that has changed is for `side` to change.
pub fn is_part_of(side: Role, was: Payout, now: Payout) -> Bool {
  (side == :trainer or now.transfers == was.transfers) and every i in 0..now.payments.size {
    if i < was.payments.size {
      entry_rules.is_step_by(side, was.payments[i].entry, now.payments[i].entry)
    } else {
      side == :trainer
        and now.payments[i].entry.status == :unconfirmed
        and now.payments[i].entry.messages.is_empty()
    }
  }
}
