// The rules about when a pack may be closed or voided, and with what.
import server/saved_state { Tx }
import ../../share/money { Currency }
import ../../share/refund
import ../pack { Pack, Voiding }
import ../payout { Payout }
import ../state { State }
import ./changes { all_edits, all_open_edits, inside }

pub fn apply(before: State, after: State, edit tx: Tx) {
  at = tx.now

  kept_open_if_questioned = tx.keeps_rule(
    "a pack isn't closed while one of its sessions is being questioned",
    all_open_edits(before, after, now => is_open_or_unquestioned(inside(now))),
  )
  proved require kept_open_if_questioned

  kept_wait = tx.keeps_rule(
    "a pack isn't closed until each session is confirmed, or its client has had 72 hours",
    all_open_edits(
      before,
      after,
      now => is_open_or_checked(inside(now), after.enabled_at.get(now.owner), at),
    ),
  )
  proved require kept_wait

  kept_refund = tx.keeps_rule(
    "a pack is closed with exactly the refund that's due, all of which is owed",
    all_open_edits(before, after, now => is_open_or_refunded(inside(now))),
  )
  proved require kept_refund

  kept_voiding = tx.keeps_rule(
    "only an unused pack is voided, and it keeps that time and its currency",
    all_edits(before, after, (_, now) => is_fair_if_void(inside(now), at, before.currency)),
  )
  proved require kept_voiding
}

pub fn is_open_or_unquestioned(pack: Pack) -> Bool {
  pack.payout is none or pack.sessions.all(it => it.status != :questioned)
}

// The hours are written out, so that they don't follow the code's.
pub fn is_open_or_checked(pack: Pack, enabled_at: Moment?, at: Moment) -> Bool {
  pack.payout is none or pack.sessions.all(it => {
    it.status != :unconfirmed
      or (is_72_hours_past(it.recorded_at, at) and is_72_hours_past(enabled_at, at))
  })
}

fn is_72_hours_past(start: Moment?, at: Moment) -> Bool {
  if start is some(moment) { moment + 72h <= at } else { true }
}

pub fn is_open_or_refunded(pack: Pack) -> Bool {
  payout = pack.payout else return true
  used = pack.sessions.count(it => it.status != :removed)
  due = refund.due(pack.purchase.prices, pack.purchase.paid, used)
  payout == Payout { at: payout.at, refund: due, is_tracked: true, payments: [], transfers: Map() }
}

pub fn is_fair_if_void(pack: Pack, at: Moment, currency: Currency) -> Bool {
  voiding = pack.voiding else return true
  voiding == Voiding { at, currency }
    and pack.payout is none
    and pack.sessions.all(it => it.status == :removed)
}
