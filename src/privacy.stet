// Proves that a client learns nothing about anyone else from a reply or a refusal. Each proof makes
// one call on two servers, which differ only in what that client may not see. Nothing calls these.
import calls { Edit, Seen }
import time
import server/backend { Tx, User }
import ../share/money { Portion }
import ../share/price_list { Offer }
import ./access
import ./account { UserName }
import ./moves
import ./packs { Summary }
import ./payments { ShownPayment }
import ./prices
import ./roles { Role }
import ./sales { Sale }
import ./entry { MessageText, Note }
import ./sessions
import ./shown_entry { ShownEntry }
import ./state { State }
import ./stopping
import ./transfers

// Other people's names, accounts and packs may differ in any way, or be missing. This doesn't use
// access.stet, or a mistake there would change the rule along with the code.
pub spec fn differ_only_in_secrets(a: State, b: State, client: User) -> Bool {
  // A new table has to be listed here.
  State { names, enabled_at, price_lists, currency, retired_lists, packs: _ } = a
  client.role < Role.trainer.rank()
    and identical(price_lists, b.price_lists)
    and currency == b.currency
    and retired_lists == b.retired_lists
    and identical(names.row(client.id), b.names.row(client.id))
    and identical(enabled_at.row(client.id), b.enabled_at.row(client.id))
    and every id: Text {
      if a.packs.row(id)?.owner == client.id or b.packs.row(id)?.owner == client.id {
        identical(a.packs.row(id), b.packs.row(id))
      }
    }
}

// Every query that takes the State and any User, with its arguments. Add a case for each new one.
pub type Query =
  | me
  | current_prices
  | pack_list
  | pack_detail(Text)
  | session_list(Text)
  | payment_list(Text)
  | links(Text)
  | trails(Text)

pub fn queries_keep_secrets(a: State, b: State, client: User, query: Query) -> ProofOnly<Bool>
    fails nothing {
  proved require differ_only_in_secrets(a, b, client)
  claim result

  proof opens_alike(a, b, client)
  match query {
    :me => reads_alike(a, b, db => account.me(client, db))
    :current_prices => reads_alike(a, b, db => prices.current(client, db))
    :pack_list => lists_alike(a, b, client)
    :pack_detail(id) => reads_alike(a, b, db => packs.detail(client, db, id))
    :session_list(id) => reads_alike(a, b, db => sessions.list(client, db, id))
    :payment_list(id) => reads_alike(a, b, db => payments.list(client, db, id))
    :links(id) => reads_alike(a, b, db => transfers.links(client, db, id))
    :trails(id) => reads_alike(a, b, db => moves.trails(client, db, id))
  }
}

// Every mutation that takes the State and any User. One that takes `Staff` never runs for a client.
pub type Mutation =
  | rename(Edit<UserName>)
  | sell(Seen<List<Offer>>, Seen<Int>, Sale)
  | void(Seen<Summary>)
  | record(Text, Seen<Int>, time.Date, Note)
  | confirm(Seen<ShownEntry>)
  | question(Seen<ShownEntry>, MessageText)
  | answer(Seen<ShownEntry>, MessageText)
  | remove(Seen<ShownEntry>)
  | move(Seen<ShownEntry>, Text, Seen<Int>)
  | set_requested(Text, Seen<Int>, Bool)
  | close(Seen<Summary>)

// One server's data, during a change.
pub data Draft { db: State, tx: Tx }

// The two servers also look the same afterward, so no series of calls can tell them apart.
pub fn mutations_keep_secrets(
  edit a: Draft,
  edit b: Draft,
  client: User,
  mutation: Mutation,
) -> ProofOnly<Bool> fails nothing {
  proved require differ_only_in_secrets(a.db, b.db, client) and a.tx.now == b.tx.now
  claim result
  claim differ_only_in_secrets(a.db, b.db, client)

  proof opens_alike(a.db, b.db, client)
  match mutation {
    :rename(name) => writes_alike(edit a, edit b, it => account.rename(client, edit it.db, name))
    :sell(offers, seen, sale) => writes_alike(
      edit a,
      edit b,
      it => sales.sell(client, edit it.db, edit it.tx, offers, seen, sale),
    )
    :void(seen) =>
      writes_alike(edit a, edit b, it => sales.void(client, edit it.db, edit it.tx, seen))
    :record(id, seen, day, note) => writes_alike(
      edit a,
      edit b,
      it => sessions.record(client, edit it.db, edit it.tx, id, seen, day, note),
    )
    :confirm(seen) =>
      writes_alike(edit a, edit b, it => sessions.confirm(client, edit it.db, edit it.tx, seen))
    :question(seen, text) => writes_alike(
      edit a,
      edit b,
      it => sessions.question(client, edit it.db, edit it.tx, seen, text),
    )
    :answer(seen, text) => writes_alike(
      edit a,
      edit b,
      it => sessions.answer(client, edit it.db, edit it.tx, seen, text),
    )
    :remove(seen) =>
      writes_alike(edit a, edit b, it => sessions.remove(client, edit it.db, edit it.tx, seen))
    :move(seen, id, recorded) => writes_alike(
      edit a,
      edit b,
      it => moves.move(client, edit it.db, edit it.tx, seen, id, recorded),
    )
    :set_requested(id, seen, is_on) => writes_alike(
      edit a,
      edit b,
      it => stopping.set_requested(client, edit it.db, edit it.tx, id, seen, is_on),
    )
    :close(seen) =>
      writes_alike(edit a, edit b, it => stopping.close(client, edit it.db, edit it.tx, seen))
  }
}

// The mutations in payments.stet. They have a proof of their own, which keeps both quick.
pub type PaymentMutation =
  | record(Text, Seen<Int>, Portion, time.Date, Note)
  | confirm(Seen<ShownPayment>)
  | question(Seen<ShownPayment>, MessageText?)
  | answer(Seen<ShownPayment>, MessageText)
  | remove(Seen<ShownPayment>)

pub fn payments_keep_secrets(
  edit a: Draft,
  edit b: Draft,
  client: User,
  mutation: PaymentMutation,
) -> ProofOnly<Bool> fails nothing {
  proved require differ_only_in_secrets(a.db, b.db, client) and a.tx.now == b.tx.now
  claim result
  claim differ_only_in_secrets(a.db, b.db, client)

  proof maps_go_by_entries()
  proof opens_alike(a.db, b.db, client)
  match mutation {
    :record(id, seen, amount, day, note) => writes_alike(
      edit a,
      edit b,
      it => payments.record(client, edit it.db, edit it.tx, id, seen, amount, day, note),
    )
    :confirm(seen) =>
      writes_alike(edit a, edit b, it => payments.confirm(client, edit it.db, edit it.tx, seen))
    :question(seen, text) => writes_alike(
      edit a,
      edit b,
      it => payments.question(client, edit it.db, edit it.tx, seen, text),
    )
    :answer(seen, text) => writes_alike(
      edit a,
      edit b,
      it => payments.answer(client, edit it.db, edit it.tx, seen, text),
    )
    :remove(seen) =>
      writes_alike(edit a, edit b, it => payments.remove(client, edit it.db, edit it.tx, seen))
  }
}

type Outcome<T, E> = replied(T) | refused(E)

fn outcome<T, E>(call: fn() -> T fails E) -> Outcome<T, E> {
  :replied(call() catch refusal { return :refused(refusal) })
}

inline fn reads_alike<T, E>(a: State, b: State, ask: fn(State) -> T fails E) -> ProofOnly<Bool> {
  (first, second) = (outcome(() => ask(a)), outcome(() => ask(b)))
  proof_only(identical(first, second))
}

inline fn writes_alike<T, E>(
  edit a: Draft,
  edit b: Draft,
  send: fn(edit Draft) -> T fails E,
) -> ProofOnly<Bool> {
  (first, second) = (outcome(() => send(edit a)), outcome(() => send(edit b)))
  proof_only(identical(first, second))
}

// The prover can't see that two tables' indexes give the same rows, so this leads it there.
fn lists_alike(a: State, b: State, client: User) -> ProofOnly<Bool> {
  proved require differ_only_in_secrets(a, b, client)
  claim result

  (in_a, in_b) = (access.visible_packs(a, client), access.visible_packs(b, client))
  proof opens_alike(a, b, client)
  prove every one in in_a {
    any other in in_b { identical(one, other) }
  }

  prove every one in in_b {
    any other in in_a { identical(one, other) }
  }

  proof same_members_sorted(in_a, in_b, (one, other) => one.id < other.id)

  (from_a, from_b) = (packs.summarize_each(a, in_a), packs.summarize_each(b, in_b))
  prove every i in 0..in_a.size { identical(from_a[i], from_b[i]) } by {
    summarizes_alike(a, b, in_a[i])
  }

  prove identical(from_a, from_b)
  reads_alike(a, b, db => packs.list(client, db))
}

proof fn opens_alike(a: State, b: State, client: User) {
  require differ_only_in_secrets(a, b, client)
  claim every id: Text {
    identical(access.open(a, client, id), access.open(b, client, id))
  }
}

proof fn summarizes_alike(a: State, b: State, opened: access.Opened) {
  require a.currency == b.currency
    and identical(a.names.row(opened.client_id), b.names.row(opened.client_id))
    and identical(a.enabled_at.row(opened.client_id), b.enabled_at.row(opened.client_id))
  claim if packs.summarize(a, opened) returns first {
    if packs.summarize(b, opened) returns second { identical(first, second) }
  }
}
