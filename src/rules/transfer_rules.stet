// The rules about putting a refund toward a new pack.
import server/saved_state { Tx }
import ../pack { Purchase }
import ../payout { Payout, Transfer }
import ../state { PackRow, State }
import ./changes { inside }

pub fn apply(before: State, after: State, edit tx: Tx) {
  State { packs, .. } = after

  kept_draws_within_paid = tx.keeps_rule(
    "no more is put toward a new pack than was paid for it",
    packs.all_changes(before.packs, (_, was, now) => match (was, now) {
      (none, some(row)) => draws_fit(inside(row).purchase)
      else => true
    }),
  )
  proved require kept_draws_within_paid

  kept_draws_linked = tx.keeps_rule(
    "what a pack draws is taken from its client's refunds, and given back if it's voided",
    packs.all_changes(before.packs, (id, was, now) => {
      row = now else return true
      (was is not none and inside(row).voiding is none)
        or inside(row).purchase.draws.all((source_id, _) => are_linked(after, source_id, id))
    }),
  )
  proved require kept_draws_linked

  kept_transfers = tx.keeps_rule(
    "a transfer is only made by selling a pack, and only struck out by voiding that",
    packs.all_changes(before.packs, (id, was, now) => {
      (some(earlier), some(later)) = (payout_in(was), payout_in(now)) else return true
      earlier.transfers.all((to, _) => later.transfers.has(to))
        and later.transfers.all((to, it) => {
          earlier.transfers.get(to) == it
            or (are_linked(after, id, to) and earlier.transfers.has(to) == before.packs.has(to))
        })
    }),
  )
  proved require kept_transfers
}

pub fn draws_fit(purchase: Purchase) -> Bool {
  purchase.draws.values().sum(it => i128(it.units)) <= purchase.paid.units
}

// Whether two packs are one client's, and agree on what went from the first toward the second.
fn are_linked(db: State, source_id: Str, pack_id: Str) -> Bool {
  (some(source), some(row)) = (db.packs.get(source_id), db.packs.get(pack_id)) else return false
  pack = inside(row)
  amount = pack.purchase.draws.get(source_id) else return false
  source.owner == row.owner
    and inside(source).payout?.transfers.get(pack_id)
      == Transfer { amount, is_void: pack.voiding is not none }
}

fn payout_in(row: PackRow?) -> Payout? { inside(try row).payout }
