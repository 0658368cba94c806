// Who may see and do what. Packs are private rows, so queries and mutations can only get them from
// these functions.
import calls
import server/backend { Tx, User }
import server/private_rows { Private }
import ../share/price_list { PriceList }
import ./pack { Pack }
import ./price_lookup
import ./roles { Role }
import ./rules/account_rules
import ./rules/closing_rules
import ./rules/move_rules
import ./rules/pack_rules
import ./rules/payout_rules
import ./state { State }

pub fn is_trainer(user: User) -> Bool { user.role >= Role.trainer.rank() }

// Everyone who is signed in may see today's prices.
pub fn current_prices(db: State, _user: User) -> PriceList? { price_lookup.history(db).last() }

// A pack that the user may see. `side` is their part in it, and a trainer who has a pack of her own
// is only its client.
pub data Opened { id: Text, client_id: Text, side: Role, pack: Pack }

pub fn Opened.save(self, edit db: State) { db.packs.put(@id, Private(@client_id, @pack)) }

pub spec fn may_see(db: State, user: User, id: Str) -> Bool {
  db.packs.row(id) is some(row) and (row.owner == user.id or user.role >= Role.trainer.rank())
}

pub fn open(db: State, user: User, id: Str) -> Opened? {
  claim (result is not none) == may_see(db, user, id)
  claim if result is some(opened) {
    opened.id == id
      and db.packs.row(id)?.owner == opened.client_id
      and identical(db.pack(id), some(opened.pack))
      and (opened.side == :client) == (opened.client_id == user.id)
  }

  stored = try db.packs.get(id)
  is_own = stored.owner == user.id
  if not is_own and not is_trainer(user) { return none }

  pack = try stored.read(private_rows.read_as(stored.owner))
  Opened { id, client_id: stored.owner, side: if is_own { :client } else { :trainer }, pack }
}

// Someone else's pack gets the same answer as one that doesn't exist.
pub fn to_read(db: State, user: User, id: Str) -> Opened {
  open(db, user, id) else fail calls.not_found("That pack can't be found.")
}

// Returns a pack, at any stage, for a change that only `side` may make.
pub fn as_side(db: State, user: User, id: Str, side: Role) -> Opened {
  claim succeeds == (open(db, user, id) is some(opened) and opened.side == side)
  claim if succeeds { identical(open(db, user, id), some(result)) }

  opened = to_read(db, user, id)
  if opened.side != side {
    fail calls.forbidden("Only this pack's {side.name} can do that.")
  }

  opened
}

// The same, for a change that needs the pack to be open.
pub fn to_change(db: State, user: User, id: Str, side: Role) -> Opened {
  claim succeeds
    == (open(db, user, id) is some(opened)
      and opened.side == side
      and pack_rules.is_open(opened.pack))
  claim if succeeds { identical(open(db, user, id), some(result)) }

  opened = as_side(db, user, id, side)
  opened.pack.check_open()
  opened
}

// All that the proofs of State.rules need to know about an edit to one open pack. If they get lost
// in a long mutation, have it claim this.
pub spec fn is_fair_edit(before: State, after: State, user: User, pack_id: Text, tx: Tx) -> Bool {
  after.packs.differs_only_at(before.packs, pack_id)
    and is_fair_to_pack(before, after, user, pack_id, tx)
    and before.pack(pack_id) is some(was)
    and after.pack(pack_id) is some(now)
    and now.voiding is none
    and move_rules.moves_nothing(was, now)
}

// The same, but it says nothing of other packs, or of moves.
pub spec fn is_fair_to_pack(
  before: State,
  after: State,
  user: User,
  pack_id: Text,
  tx: Tx,
) -> Bool {
  owner = before.packs.row(pack_id)?.owner else return false
  was = before.pack(pack_id) else return false
  now = after.pack(pack_id) else return false
  identical(after, State { ..before, packs: after.packs })
    and after.packs.row(pack_id)?.owner == owner
    and (owner == user.id or is_trainer(user))
    and identical(now.purchase, was.purchase)
    and pack_rules.is_open(was)
    and closing_rules.is_fair_if_void(now, tx.now, before.currency)
    and closing_rules.is_open_or_unquestioned(now)
    and closing_rules.is_open_or_checked(now, before.enabled_at.row(owner), tx.now)
    and closing_rules.is_open_or_refunded(now)
    and (tx.members.get(owner)?.disabled != true or account_rules.spares_disabled(was, now))
    and pack_rules.times_new_sessions(was, now, tx.now)
    and pack_rules.keeps_history(was, now)
    and pack_rules.is_part_of(if owner == user.id { :client } else { :trainer }, was, now)
}

// The same as `is_fair_edit`, for an edit to a closed pack's payments.
pub spec fn is_fair_settling(before: State, after: State, user: User, pack_id: Text) -> Bool {
  owner = before.packs.row(pack_id)?.owner else return false
  (some(was), some(now)) = (before.pack(pack_id), after.pack(pack_id)) else return false
  (some(earlier), some(later)) = (was.payout, now.payout) else return false
  identical(after, State { ..before, packs: after.packs })
    and after.packs.differs_only_at(before.packs, pack_id)
    and after.packs.row(pack_id)?.owner == owner
    and (owner == user.id or is_trainer(user))
    and was.voiding is none
    and earlier.is_tracked
    and identical(now, Pack { ..was, payout: now.payout, recent_alerts: now.recent_alerts })
    and later.differs_only_in_payments(earlier)
    and payout_rules.keeps_payments(earlier, later)
    and payout_rules.is_part_of(if owner == user.id { :client } else { :trainer }, earlier, later)
}

pub fn visible_packs(db: State, user: User) -> List<Opened> {
  claim are_opened_in_order(db, user, result)
  claim every id: Text {
    if may_see(db, user, id) {
      any opened in result { opened.id == id }
    }
  }

  if not is_trainer(user) { return packs_of(db, user, user.id) }
  db.packs.all().keys().filter_map(id => open(db, user, id))
}

pub fn packs_of(db: State, user: User, client_id: Str) -> List<Opened> {
  claim are_opened_in_order(db, user, result)
  claim every opened in result { opened.client_id == client_id }
  claim every id: Text {
    if may_see(db, user, id) and db.packs.row(id)?.owner == client_id {
      any opened in result { opened.id == id }
    }
  }

  db.packs.all_with_key(it => it.client, client_id).keys().filter_map(id => open(db, user, id))
}

spec fn are_opened_in_order(db: State, user: User, packs: [Opened]) -> Bool {
  (every opened in packs { identical(open(db, user, opened.id), some(opened)) })
    and every j in 0..packs.size {
      every i in 0..j { packs[i].id < packs[j].id }
    }
}

pub fn check_may_sell(db: State, user: User, client_id: Str) {
  if not is_trainer(user) {
    fail calls.forbidden("Only a trainer can record a purchase.")
  }

  if client_id == user.id { fail calls.forbidden("You can't sell a pack to yourself.") }
  if not db.names.has(client_id) { fail calls.invalid("That client no longer has an account.") }
}
