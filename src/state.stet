// What the server saves, and the rules that it follows. Rows are held in memory, and each change is
// synced to a log on disk before the reply is sent.
import server/members
import server/private_rows { Private }
import server/saved_state
import server/store
import ../share/money { Currency }
import ../share/price_list { PriceList }
import ./pack { Pack }
import ./roles { Role }

// A form shows the message that follows each `where`.
pub type UserName = Text
  where not it.is_blank() and it.char_count() <= 100, "Enter a name of up to 100 characters."

// A pack's owner is its client.
pub type PackRow = Private<Pack>

pub data PackIndexes { client: store.Index<Text> }

pub PackIndexes is store.Indexes<Text, PackRow> {
  fn add_keys(edit self, _id: Text, row: PackRow) { @client.add(row.owner) }
}

pub type State {
  // By user id. Show these to others, and not email addresses.
  pub names: store.Table<Text, UserName> = store.Table(),

  // Numbered from 0, in the order that they were published.
  pub price_lists: store.Table<Int, PriceList> = store.Table(),
  pub currency: Currency = :usd,

  pub packs: store.Table<Text, PackRow, store.InMemory, PackIndexes> = store.Table(),  // by id
}

pub State is store.Tables

pub fn State.price_history(self) -> List<PriceList> { @price_lists.all().values() }

pub const database = saved_state.Database<State>.new()

// Users sign in with an email address that they've shown is theirs. Their session is in a cookie.
pub const store_options: saved_state.Options = saved_state.Options {
  members: members.Options {
    token_transport: :cookie,
    names: :confirmed_emails,
    // This lets a trainer who leaves be removed by another.
    top_role: Role.trainer.rank(),
  },
}

pub State is saved_state.Stored {
  keeps_members = true
  keeps_jobs = true
  staff_role = Role.trainer.rank()  // The lowest rank for an export that takes `Staff`.

  // This runs after every change, whichever mutation, job or sign-up made it. If a rule is broken,
  // nothing is saved. To add a rule, copy one of these, and test it in state.tests.
  fn rules(before: State, after: State, edit tx: saved_state.Tx) {
    // A new table won't compile until it's listed here. Give it a rule, or write `name: _`.
    State { names, price_lists, currency: _, packs: _ } = after

    only_own_name = names.all_changes(before.names, (member_id, _, _) => member_id == tx.user_id)
    tx.guard_rule(
      "only a trainer can set someone else's name",
      only_own_name or tx.role >= Role.trainer.rank(),
    )

    prices_stay = price_lists.all_old_rows(before.price_lists, _ => false)
    tx.guard_rule("published prices are never rewritten", prices_stay)
  }
}
