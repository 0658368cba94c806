// Packs as the page shows them.
import calls
import fields
import time
import server/backend { Staff, User }
import ../share/cover { SessionCount }
import ../share/money { Amount, Currency, Money }
import ../share/price_list { PackSize, PriceList }
import ./access { Opened }
import ./account
import ./pack { Pack }
import ./roles { Role }
import ./state { State }

// What matters most about a pack just now, from the most urgent down.
pub type Stage = questioned | stopping | used_up | running_low | active | closed

// `side` is the reader's part in the pack. `recorded` also counts the sessions that were removed.
pub data Summary {
  key id: Text,
  client_id: Text,
  client: Text,
  side: Role,
  stage: Stage,
  bought: time.Date,
  last_session: time.Date?,
  size: PackSize,
  used: SessionCount,
  left: Int,
  recorded: Int,
  unconfirmed: Int,
  questioned: Int,
  paid: Amount,
  refund: Money,
  currency: Currency,
}

pub Summary is fields.Fields

pub data Detail { summary: Summary, prices: PriceList, is_stop_requested: Bool, closed_at: Moment? }

pub data ClientPacks { name: Text, packs: List<Summary> }

// This is about a week's notice, in which to offer the next pack.
const few_sessions = 2

// A client gets their own packs, and a trainer gets everyone's.
export query list(user: User, db: State) -> List<Summary> {
  newest_first(db, access.visible_packs(db, user))
}

export query of_client(staff: Staff, db: State, client_id: Text) -> ClientPacks {
  ClientPacks {
    name: db.names.get(client_id) else fail calls.not_found("That client can't be found."),
    packs: newest_first(db, access.packs_of(db, User.of_staff(staff), client_id)),
  }
}

export query detail(user: User, db: State, id: Text) -> Detail {
  opened = access.to_read(db, user, id)
  Detail {
    summary: summarize(db, opened),
    prices: opened.pack.purchase.prices,
    is_stop_requested: opened.pack.is_stop_requested,
    closed_at: opened.pack.closing?.at,
  }
}

fn newest_first(db: State, packs: [Opened]) -> List<Summary> {
  packs.map(opened => summarize(db, opened)).sorted_by(it => it.bought).reversed()
}

pub fn summarize(db: State, opened: Opened) -> Summary {
  Opened { id, client_id, side, pack } = opened
  Summary {
    id,
    client_id,
    client: account.name_of(db, client_id),
    side,
    stage: stage_of(pack),
    bought: pack.purchase.day,
    last_session: pack.sessions.filter(it => it.status != :removed).map(it => it.day).max(),
    size: pack.purchase.size,
    used: pack.used(),
    left: pack.left(),
    recorded: pack.sessions.size,
    unconfirmed: pack.unconfirmed(),
    questioned: pack.questioned(),
    paid: pack.purchase.paid,
    refund: pack.refund(),
    currency: db.currency,
  }
}

fn stage_of(pack: Pack) -> Stage {
  if pack.closing is not none { return :closed }
  if pack.questioned() > 0 { return :questioned }
  if pack.is_stop_requested { return :stopping }
  if pack.left() == 0 { return :used_up }
  if pack.left() <= few_sessions and pack.used() > 0 { :running_low } else { :active }
}
