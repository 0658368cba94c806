// What the server saves. Rows are held in memory, and each change is synced to a log on disk before
// the reply is sent. The rules that a change has to follow are in rules/, by subject.
import server/members
import server/private_rows { Private }
import server/saved_state
import server/store
import ../share/money { Currency }
import ../share/price_list { PriceList }
import ./pack { Pack }
import ./roles { Role }
import ./rules/account_rules
import ./rules/changes
import ./rules/closing_rules
import ./rules/move_rules
import ./rules/pack_rules
import ./rules/payout_rules
import ./rules/price_rules
import ./rules/transfer_rules

// A form shows the message that follows each `where`.
pub type UserName = Text
  where not it.is_blank() and it.char_count() <= 100, "Enter a name of up to 100 characters."

// A pack's owner is its client.
pub type PackRow = Private<Pack>

pub data PackIndexes { client: store.Index<Text> }

pub PackIndexes is store.Indexes<Text, PackRow> {
  fn add_keys(edit self, _id: Text, row: PackRow) { @client.add(row.owner) }
}

pub type State {
  // By user id. Show these to others, and not email addresses.
  pub names: store.Table<Text, UserName> = store.Table(),

  // By user id, when an account that had been disabled was last enabled.
  pub enabled_at: store.Table<Text, Moment> = store.Table(),

  // Numbered from 0, in the order that they were published.
  pub price_lists: store.Table<Int, PriceList> = store.Table(),
  pub currency: Currency = :usd,
  pub retired_lists: Int = 0,  // how many were published before the currency last changed

  pub packs: store.Table<Text, PackRow, store.InMemory, PackIndexes> = store.Table(),  // by id
}

pub State is store.Tables

// How a claim reads a saved pack. No code can call this.
pub spec fn State.pack(self, id: Str) -> Pack? { changes.pack_in(@packs.row(id)) }

pub const database = saved_state.Database<State>.new()

// Users sign in with an email address that they've shown is theirs. Their session is in a cookie.
pub const store_options: saved_state.Options = saved_state.Options {
  members: members.Options {
    token_transport: :cookie,
    names: :confirmed_emails,
    // This lets a trainer who leaves be removed by another.
    top_role: Role.trainer.rank(),
  },
}

pub State is saved_state.Stored {
  keeps_members = true
  keeps_jobs = true
  staff_role = Role.trainer.rank()  // The lowest rank for an export that takes `Staff`.

  // This runs after every change, and nothing is saved if a rule is broken. Each `proved require`
  // also shows that no mutation can break its rule, including any that's added later.
  //
  // The rules don't use Pack's or Payout's methods, so that a mistake in one of those isn't in its
  // rule too.
  fn rules(before: State, after: State, edit tx: saved_state.Tx) {
    // A new table won't compile until it's listed here. Give it some rules too.
    State { names: _, enabled_at: _, price_lists: _, currency: _, retired_lists: _, packs: _ } =
      after

    // A function only passes its callees' `proved require` lines on to its own callers, and so to
    // each mutation, if it has one itself.
    proved require true

    account_rules.apply(before, after, edit tx)
    price_rules.apply(before, after, edit tx)
    pack_rules.apply(before, after, edit tx)
    closing_rules.apply(before, after, edit tx)
    payout_rules.apply(before, after, edit tx)
    transfer_rules.apply(before, after, edit tx)
    move_rules.apply(before, after, edit tx)
  }
}
