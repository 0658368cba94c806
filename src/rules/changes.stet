// How the rules read a change.
import server/private_rows
import server/saved_state { Tx }
import ../pack { Pack }
import ../payout { Payout }
import ../roles { Role }
import ../state { PackRow, State }
import ./pack_rules

internal fn is_by_trainer(tx: Tx) -> Bool { tx.role >= Role.trainer.rank() }

// Tests each pack that a change has edited, as it was and as it is now.
internal fn all_edits(before: State, after: State, rule: fn(PackRow, PackRow) -> Bool) -> Bool {
  after.packs.all_changes(before.packs, (_, old_row, new_row) => match (old_row, new_row) {
    (some(was), some(now)) => rule(was, now)
    else => true
  })
}

// Tests each edited pack that was open, as it is now. One that was closed has passed already, and
// is still paid when its client has since been disabled or enabled.
internal fn all_open_edits(before: State, after: State, rule: fn(PackRow) -> Bool) -> Bool {
  all_edits(before, after, (was, now) => not pack_rules.is_open(inside(was)) or rule(now))
}

// Tests each edited pack that was closed, by its client's id and its payout before and after.
internal fn all_closed_edits(
  before: State,
  after: State,
  rule: fn(Str, Payout, Payout) -> Bool,
) -> Bool {
  all_edits(before, after, (was, now) => match (inside(was).payout, inside(now).payout) {
    (some(earlier), some(later)) => rule(was.owner, earlier, later)
    else => true
  })
}

// Only the rules can call this. Everything else goes through access.stet.
internal fn inside(row: PackRow) -> Pack {
  row.read(private_rows.read_as(row.owner)) else panic("its owner can read it")
}

// How a claim reads a row. No code can call this.
pub spec fn pack_in(row: PackRow?) -> Pack? { inside(try row) }
