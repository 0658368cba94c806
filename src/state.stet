// What the server saves, and the rules that it follows. Rows are held in memory, and each change is
// synced to a log on disk before the reply is sent.
import time
import server/members
import server/private_rows { Private }
import server/saved_state
import server/store
import ../share/money { Currency }
import ../share/price_list { PriceList }
import ./payout { Payout, Transfer }
import ./payout_rules
import ./entry { Entry, Place }
import ./pack { Pack }
import ./pack_rules
import ./price_lookup
import ./price_rules { Numbered }
import ./roles { Role }

// A form shows the message that follows each `where`.
pub type UserName = Text
  where not it.is_blank() and it.char_count() <= 100, "Enter a name of up to 100 characters."

// A pack's owner is its client.
pub type PackRow = Private<Pack>

pub data PackIndexes { client: store.Index<Text> }

pub PackIndexes is store.Indexes<Text, PackRow> {
  fn add_keys(edit self, _id: Text, row: PackRow) { @client.add(row.owner) }
}

pub type State {
  // By user id. Show these to others, and not email addresses.
  pub names: store.Table<Text, UserName> = store.Table(),

  // By user id, when an account that had been disabled was last enabled.
  pub enabled_at: store.Table<Text, Moment> = store.Table(),

  // Numbered from 0, in the order that they were published.
  pub price_lists: store.Table<Int, PriceList> = store.Table(),
  pub currency: Currency = :usd,
  pub retired_lists: Int = 0,  // how many were published before the currency last changed

  pub packs: store.Table<Text, PackRow, store.InMemory, PackIndexes> = store.Table(),  // by id
}

pub State is store.Tables

// How a claim reads a saved pack. No code can call this.
pub spec fn State.pack(self, id: Str) -> Pack? { inside(try @packs.row(id)) }

pub spec fn pack_in(row: PackRow?) -> Pack? { inside(try row) }

pub const database = saved_state.Database<State>.new()

// Users sign in with an email address that they've shown is theirs. Their session is in a cookie.
pub const store_options: saved_state.Options = saved_state.Options {
  members: members.Options {
    token_transport: :cookie,
    names: :confirmed_emails,
    // This lets a trainer who leaves be removed by another.
    top_role: Role.trainer.rank(),
  },
}

pub State is saved_state.Stored {
  keeps_members = true
  keeps_jobs = true
  staff_role = Role.trainer.rank()  // The lowest rank for an export that takes `Staff`.

  // This runs after every change, and nothing is saved if a rule is broken. Each `proved require`
  // also shows that no mutation can break its rule, including any that's added later.
  fn rules(before: State, after: State, edit tx: saved_state.Tx) {
    // A new table won't compile until it's listed here.
    State { names, enabled_at, price_lists, currency, retired_lists, packs } = after
    (user_id, is_trainer, at) = (tx.user_id, tx.role >= Role.trainer.rank(), tx.now)

    only_own_name = names.all_changes(before.names, (member_id, _, _) => member_id == user_id)
    tx.guard_rule("only a trainer can set someone else's name", only_own_name or is_trainer)

    kept_names = tx.keeps_rule(
      "nobody changes someone else's name, or removes it while they have a pack",
      names.all_changes(before.names, (id, was, now) => match (was, now) {
        (none, _) => true
        (_, none) => packs.count_by(it => it.client, id) == 0
        else => now == was or id == user_id
      }),
    )
    proved require kept_names

    kept_enabling = tx.keeps_rule(
      "only a trainer restarts a client's 72 hours, and that isn't undone while they have a pack",
      enabled_at.all_changes(before.enabled_at, (id, _, now) => {
        is_trainer and (now == at or (now is none and packs.count_by(it => it.client, id) == 0))
      }),
    )
    proved require kept_enabling

    kept_prices = tx.keeps_rule(
      "only a trainer publishes prices, and nobody rewrites them",
      price_lists.all_changes(before.price_lists, (_, was, _) => is_trainer and was is none),
    )
    proved require kept_prices

    kept_numbers = tx.keeps_rule(
      "price lists are numbered in the order that they're published",
      price_lists.all_changes(before.price_lists, (number, was, _) => {
        was is not none or before.price_lists.size() <= number < price_lists.size()
      }),
    )
    proved require kept_numbers

    kept_currency = tx.keeps_rule(
      "only a trainer changes the currency, and not while there's a pack that isn't void",
      currency == before.currency or (is_trainer and after.has_only_void_packs()),
    )
    proved require kept_currency

    kept_lists = tx.keeps_rule(
      "only a change of currency alters which prices are retired",
      retired_lists == before.retired_lists or currency != before.currency,
    )
    proved require kept_lists

    kept_list_currency = tx.keeps_rule(
      "prices are only used in the currency that they were published in",
      currency == before.currency
        or price_lookup.lists_in_use(after)
          .all(((number, _)) => number >= before.price_lists.size()),
    )
    proved require kept_list_currency

    kept_packs = tx.keeps_rule(
      "no pack is ever erased",
      packs.all_changes(before.packs, (_, _, now) => now is not none),
    )
    proved require kept_packs

    kept_sales = tx.keeps_rule(
      "only a trainer adds a pack, which is unused and isn't her own",
      packs.all_changes(before.packs, (_, was, now) => match (was, now) {
        (none, some(row)) =>
          is_trainer and row.owner != user_id and pack_rules.is_untouched(inside(row))
        else => true
      }),
    )
    proved require kept_sales

    published = price_lookup.lists_in_use(before)
    kept_day_prices = tx.keeps_rule(
      "a new pack has the prices that were in force on the day it was bought",
      packs.all_new_values(
        before.packs,
        row => inside(row).purchase,
        purchase => price_rules.is_in_force(published, purchase.day, purchase.prices),
      ),
    )
    proved require kept_day_prices

    kept_sold_prices = tx.keeps_rule(
      "new prices don't reach the day that a pack was bought, unless it's void",
      price_lists.all_new_values(
        before.price_lists,
        prices => prices.starts,
        starts => after.keeps_sold_prices(published, starts),
      ),
    )
    proved require kept_sold_prices

    kept_purchase = tx.keeps_rule(
      "nobody changes whose a pack is, or its purchase",
      all_edits(before, after, (was, now) => {
        now.owner == was.owner and inside(now).purchase == inside(was).purchase
      }),
    )
    proved require kept_purchase

    kept_history = tx.keeps_rule(
      "nobody rewrites a session, or what was said about it",
      all_edits(before, after, (was, now) => pack_rules.keeps_history(inside(was), inside(now))),
    )
    proved require kept_history

    kept_strangers = tx.keeps_rule(
      "only its client or a trainer changes a pack",
      packs.all_old_rows(before.packs, was => was.owner == user_id or is_trainer),
    )
    proved require kept_strangers

    kept_sides = tx.keeps_rule(
      "each side of a pack changes only its own part",
      all_edits(before, after, (was, now) => {
        side: Role = if was.owner == user_id { :client } else { :trainer }
        pack_rules.is_part_of(side, inside(was), inside(now))
      }),
    )
    proved require kept_sides

    kept_questions = tx.keeps_rule(
      "a pack isn't closed while one of its sessions is being questioned",
      all_open_edits(before, after, now => pack_rules.is_open_or_unquestioned(inside(now))),
    )
    proved require kept_questions

    kept_times = tx.keeps_rule(
      "a new session has the time at which it was recorded",
      all_edits(
        before,
        after,
        (was, now) => pack_rules.times_new_sessions(inside(was), inside(now), at),
      ),
    )
    proved require kept_times

    kept_wait = tx.keeps_rule(
      "a pack isn't closed until each session is confirmed, or its client has had 72 hours",
      all_open_edits(
        before,
        after,
        now => pack_rules.is_open_or_checked(inside(now), enabled_at.get(now.owner), at),
      ),
    )
    proved require kept_wait

    spares_disabled = packs.all_changes(before.packs, (_, was, now) => {
      row = now else return true
      tx.members.get(row.owner)?.disabled != true
        or (was is some(earlier) and pack_rules.spares_disabled(inside(earlier), inside(row)))
    })

    kept_disabled = tx.keeps_rule(
      "a disabled client gets no new pack or session, and isn't held to one that's unconfirmed",
      spares_disabled,
    )
    proved require kept_disabled

    kept_refund = tx.keeps_rule(
      "a pack is closed with exactly the refund that's due, all of which is owed",
      all_open_edits(before, after, now => pack_rules.is_open_or_refunded(inside(now))),
    )
    proved require kept_refund

    kept_voiding = tx.keeps_rule(
      "only an unused pack is voided, and it keeps that time and its currency",
      all_edits(
        before,
        after,
        (_, now) => pack_rules.is_fair_if_void(inside(now), at, before.currency),
      ),
    )
    proved require kept_voiding

    kept_closed = tx.keeps_rule(
      "a void pack never changes, and a closed one only in where its tracked refund has gone",
      all_edits(before, after, (was, now) => {
        pack_rules.is_open(inside(was)) or payout_rules.only_settles(inside(was), inside(now))
      }),
    )
    proved require kept_closed

    kept_payments = tx.keeps_rule(
      "nobody rewrites a payment, or what was said about it",
      all_closed_edits(before, after, (_, was, now) => payout_rules.keeps_payments(was, now)),
    )
    proved require kept_payments

    kept_payment_sides = tx.keeps_rule(
      "only its client confirms or questions a payment, and only a trainer records or removes one",
      all_closed_edits(before, after, (owner, was, now) => {
        payout_rules.is_part_of(if owner == user_id { :client } else { :trainer }, was, now)
      }),
    )
    proved require kept_payment_sides

    kept_parts = tx.keeps_rule(
      "no more is put toward a new pack than was paid for it",
      packs.all_changes(before.packs, (_, was, now) => match (was, now) {
        (none, some(row)) => pack_rules.draws_fit(inside(row).purchase)
        else => true
      }),
    )
    proved require kept_parts

    kept_draws = tx.keeps_rule(
      "what a pack draws is taken from its client's refunds, and given back if it's voided",
      packs.all_changes(before.packs, (id, was, now) => {
        row = now else return true
        (was is not none and inside(row).voiding is none)
          or inside(row).purchase.draws.all((source_id, _) => after.are_linked(source_id, id))
      }),
    )
    proved require kept_draws

    kept_transfers = tx.keeps_rule(
      "a transfer is only made by selling a pack, and only struck out by voiding that",
      packs.all_changes(before.packs, (id, was, now) => {
        (some(earlier), some(later)) = (payout_in(was), payout_in(now)) else return true
        earlier.transfers.all((to, _) => later.transfers.has(to))
          and later.transfers.all((to, it) => {
            earlier.transfers.get(to) == it
              or (after.are_linked(id, to) and earlier.transfers.has(to) == before.packs.has(to))
          })
      }),
    )
    proved require kept_transfers

    kept_moves = tx.keeps_rule(
      "a move changes both of its packs, and where a session was moved is never rewritten",
      packs.all_changes(before.packs, (id, was, now) => {
        (some(earlier), some(later)) = (was, now) else return true
        not pack_rules.is_open(inside(earlier))
          or pack_rules.moves_nothing(inside(earlier), inside(later))
          or has_whole_moves(before, after, id)
      }),
    )
    proved require kept_moves
  }
}

// These two read every pack, but only when prices are published.
pub fn State.keeps_sold_prices(self, published: [Numbered], starts: time.Date) -> Bool {
  claim result == every id: Text {
    if @packs.row(id) is some(row) { price_rules.spares(published, starts, inside(row)) }
  }

  @packs.all().values().all(row => price_rules.spares(published, starts, inside(row)))
}

pub fn State.has_only_void_packs(self) -> Bool {
  claim result == every id: Text {
    if @packs.row(id) is some(row) { inside(row).voiding is not none }
  }

  @packs.all().values().all(row => inside(row).voiding is not none)
}

// Whether two packs are one client's, and agree on what went from the first toward the second.
fn State.are_linked(self, source_id: Str, pack_id: Str) -> Bool {
  (some(source), some(row)) = (@packs.get(source_id), @packs.get(pack_id)) else return false
  pack = inside(row)
  amount = pack.purchase.draws.get(source_id) else return false
  source.owner == row.owner
    and inside(source).payout?.transfers.get(pack_id)
      == Transfer { amount, is_void: pack.voiding is not none }
}

// Whether each of a pack's sessions says what it did about being moved, or is one end of a move.
pub fn has_whole_moves(before: State, after: State, pack_id: Text) -> Bool {
  (some(old_row), some(new_row)) =
    (before.packs.get(pack_id), after.packs.get(pack_id)) else return false
  (was, now) = (inside(old_row), inside(new_row))
  every position in 0..now.sessions.size {
    (here, it) = (Place { pack_id, position }, now.sessions[position])
    (it.moved_to == was.sessions.get(position)?.moved_to
        or (it.moved_to is some(to) and is_move(before, after, here, to)))
      and (it.moved_from == was.sessions.get(position)?.moved_from
        or (it.moved_from is some(from) and is_move(before, after, from, here)))
  }
}

// Whether a session that counted has just been struck out, and recorded afresh on another pack.
fn is_move(before: State, after: State, from: Place, to: Place) -> Bool {
  was = before.session_at(from) else return false
  (some(struck), some(added)) = (after.session_at(from), after.session_at(to)) else return false
  from.pack_id != to.pack_id
    and was.status != :removed
    and was.moved_to is none
    and struck.status == :removed
    and struck.moved_to == to
    and before.session_at(to) is none
    and (added.day, added.note, added.status) == (was.day, was.note, :unconfirmed)
    and added.moved_from == from
}

fn State.session_at(self, place: Place) -> Entry? {
  inside(try @packs.get(place.pack_id)).sessions.get(place.position)
}

// Tests each pack that a change has edited, as it was and as it is now.
fn all_edits(before: State, after: State, rule: fn(PackRow, PackRow) -> Bool) -> Bool {
  after.packs.all_changes(before.packs, (_, old_row, new_row) => match (old_row, new_row) {
    (some(was), some(now)) => rule(was, now)
    else => true
  })
}

// Tests each edited pack that was open, as it is now. One that was closed has passed already, and
// is still paid when its client has since been disabled or enabled.
fn all_open_edits(before: State, after: State, rule: fn(PackRow) -> Bool) -> Bool {
  all_edits(before, after, (was, now) => not pack_rules.is_open(inside(was)) or rule(now))
}

// Tests each edited pack that was closed, by its client's id and its payout before and after.
fn all_closed_edits(before: State, after: State, rule: fn(Str, Payout, Payout) -> Bool) -> Bool {
  all_edits(before, after, (was, now) => match (inside(was).payout, inside(now).payout) {
    (some(earlier), some(later)) => rule(was.owner, earlier, later)
    else => true
  })
}

fn payout_in(row: PackRow?) -> Payout? { inside(try row).payout }

// This is only for rules and claims. Everything else goes through access.stet.
fn inside(row: PackRow) -> Pack {
  row.read(private_rows.read_as(row.owner)) else panic("its owner can read it")
}
