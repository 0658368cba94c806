// These tests break each rule in `State.rules` on purpose. The mutations never do, so nothing else
// would notice if a rule were weakened or removed.
import ../share/money { Amount, Money, Portion }
import ../share/sample_prices { day, offer, usual_prices }
import ./payout { Payout, Payment, Transfer }
import ./entry { Entry, Message, Place, Status }
import ./price_lookup
import ./pack { Purchase, Voiding }
import ./testing/saved_packs { five_pack }

// Returns the name of the rule that an edit breaks, or "". It starts from the usual prices and a
// pack of Ann's. Tess is the only trainer.
fn broken_by(user_id: Str, anns: Pack, make_edit: fn(edit State)) -> Text {
  var before = State {}
  before.price_lists.insert(0, usual_prices())
  before.packs.insert("1", Private("ann", anns))
  broken_in(before, user_id, make_edit)
}

fn broken_in(before: State, user_id: Str, make_edit: fn(edit State)) -> Text {
  role: Role = if user_id == "tess" { :trainer } else { :client }
  var after = copy before, tx = saved_state.fake_tx(user_id, Moment.epoch(), role.rank())
  make_edit(edit after)
  saved_state.run_rules(before, after, edit tx)
  if tx.broken_rule is some(rule) { "{rule.text()}" } else { "" }
}

fn is_allowed(user_id: Str, make_edit: fn(edit State)) -> Bool {
  broken_by(user_id, five_pack([]), make_edit) == ""
}

fn may_change(user_id: Str, was: Pack, now: Pack) -> Bool {
  broken_by(user_id, was, db => db.packs.put("1", Private("ann", now))) == ""
}

fn closed(pack: Pack, refund: Money, is_tracked: Bool = true) -> Pack {
  Pack { ..pack, payout: Payout { at: Moment.epoch(), refund, is_tracked } }
}

fn voided(pack: Pack, at: Moment = Moment.epoch(), currency: Currency = :usd) -> Pack {
  Pack { ..pack, voiding: Voiding { at, currency } }
}

test "only a trainer can set someone else's name" {
  expect is_allowed(each("ann", "tess"), db => db.names.put("ann", "Ann"))
  expect not is_allowed("bo", db => db.names.put("ann", "Ann"))
}

test "not even a trainer changes someone else's name, or removes it from their pack" {
  var before = State {}
  for id in ["ann", "bo"] { before.names.insert(id, "As invited") }
  before.packs.insert("1", Private("ann", five_pack([])))
  expect broken_in(before, "ann", db => db.names.put("ann", "Di")) == ""
  expect broken_in(before, "tess", db => db.names.remove("bo")) == ""

  rule = "nobody changes someone else's name, or removes it while they have a pack"
  for id in ["ann", "bo"] {
    expect broken_in(before, "tess", db => db.names.put(id, "Di")) == rule
  }

  expect broken_in(before, "tess", db => db.names.remove("ann")) == rule
}

test "only a trainer publishes prices, and nobody rewrites them or their currency" {
  newer = usual_prices("2027-03-01")
  expect is_allowed("tess", db => db.price_lists.put(1, newer))
  expect not is_allowed("ann", db => db.price_lists.put(1, newer))
  expect not is_allowed("tess", db => db.price_lists.put(0, newer))
  expect not is_allowed("tess", db => db.price_lists.remove(0))
  expect not is_allowed("tess", db => { db.currency = :eur })
}

test "a change of currency retires the earlier prices for good, and nothing else does" {
  var before = State { retired_lists: 1 }
  for number in 0..2 { before.price_lists.insert(number, usual_prices()) }
  (currency, retired_lists) = (each(Currency.usd, Currency.eur), each(0..=2))
  broken = broken_in(before, "tess", db => {
    db.currency = currency
    db.retired_lists = retired_lists
  })

  expect (broken == "") == (retired_lists == if currency is :usd { 1 } else { 2 })
}

test "a new price list takes the next number" {
  expect broken_by(
    "tess",
    five_pack([]),
    db => db.price_lists.put(each(-1, 2), usual_prices("2027-03-01")),
  ) == "price lists are numbered in the order that they're published"
}

test "only a trainer adds a pack, which is unused, isn't hers and has that day's prices" {
  expect is_allowed("tess", db => db.packs.put("2", Private("bo", five_pack([]))))
  expect not is_allowed(each("ann", "bo"), db => db.packs.put("2", Private("bo", five_pack([]))))
  expect not is_allowed("tess", db => db.packs.put("2", Private("tess", five_pack([]))))
  expect not is_allowed("tess", db => db.packs.put("2", Private("bo", five_pack([:confirmed]))))

  var mispriced = five_pack([])
  mispriced.purchase.prices = usual_prices("2026-01-01")
  expect not is_allowed("tess", db => db.packs.put("2", Private("bo", mispriced)))
}

test "a pack gets one list and can have no other, whatever order they were published in" {
  var before = State {}
  for number, starts in ["2027-02-01", "2027-03-01", "2027-02-01", "2027-01-01"] {
    single = offer(1, Money.units(6_000 + number))
    before.price_lists.insert(number, PriceList { starts: day(starts), offers: [single] })
  }

  (bought, in_force) =
    each(("2027-01-31", 3), ("2027-02-01", 2), ("2027-02-28", 2), ("2999-01-01", 1))
  expect price_lookup.prices_on(before, day(bought)) == before.price_lists.get(in_force)
  for (number, prices) in before.price_lists.all().to_list() {
    sold = Pack(Purchase { day: day(bought), size: 1, paid: 60, prices })
    expect (broken_in(before, "tess", db => db.packs.put("1", Private("ann", sold))) == "")
      == (number == in_force)
  }
}

test "prices can't start between a pack's own and the day that it was bought" {
  pack = each(five_pack([]), closed(five_pack([]), 270))
  for starts in ["2026-12-31", "2027-02-02"] {
    expect broken_by("tess", pack, db => db.price_lists.put(1, usual_prices(starts))) == ""
  }

  for starts in ["2027-01-01", "2027-01-31", "2027-02-01"] {
    expect broken_by("tess", pack, db => db.price_lists.put(1, usual_prices(starts)))
      == "new prices don't reach the day that a pack was bought, unless it's void"
  }
}

test "a pack whose day an earlier build repriced holds up just the lists that reach that day" {
  var before = State {}
  before.price_lists.insert(0, usual_prices())
  before.price_lists.insert(1, usual_prices("2027-02-01"))
  before.packs.insert("1", Private("ann", five_pack([])))
  starts = each("2027-01-31", "2027-02-01", "2027-02-02")
  broken = broken_in(before, "tess", db => db.price_lists.put(2, usual_prices(starts)))
  expect (broken == "") == (starts != "2027-02-01")
}

test "prices can't be backdated past a pack in the change that sells it" {
  var before = State {}
  before.price_lists.insert(0, usual_prices())
  broken = broken_in(before, "tess", db => {
    db.packs.put("1", Private("ann", five_pack([])))
    db.price_lists.put(1, usual_prices("2027-01-15"))
  })

  expect broken == "new prices don't reach the day that a pack was bought, unless it's void"
}

test "nobody erases a pack" {
  kept =
    each(five_pack([]), five_pack([:removed]), five_pack([:questioned]), closed(five_pack([]), 270))
  expect broken_by(each("tess", "ann", "bo"), kept, db => db.packs.remove("1"))
    == "no pack is ever erased"
}

test "nobody changes whose a pack is, or what was paid" {
  expect not is_allowed("tess", db => db.packs.put("1", Private("bo", five_pack([]))))
  var cheaper = five_pack([])
  cheaper.purchase.paid = 100
  expect not may_change(each("tess", "ann"), five_pack([]), cheaper)
}

test "nobody rewrites a session, or puts words in the other's mouth" {
  var asked = five_pack([:questioned])
  asked.sessions[0].messages.push(Message { author: :client, text: "Why?", at: Moment.epoch() })
  expect may_change("ann", five_pack([:questioned]), asked)
  expect not may_change("tess", five_pack([:questioned]), asked)
  expect not may_change(each("tess", "ann"), asked, each(five_pack([:questioned]), five_pack([])))

  var renamed = copy asked
  renamed.sessions[0].note = "Something else"
  expect not may_change("tess", asked, renamed)
  expect not may_change("ann", five_pack([:removed]), five_pack([:confirmed]))
}

test "each side changes only its own part" {
  (user_id, was) = (each("ann", "bo", "tess"), five_pack([:questioned]))
  expect may_change(user_id, was, five_pack([:confirmed])) == (user_id == "ann")
  expect may_change(user_id, was, Pack { ..was, is_stop_requested: true }) == (user_id == "ann")
  expect may_change(user_id, was, five_pack([:removed])) == (user_id == "tess")
  expect may_change(user_id, was, five_pack([:questioned, :unconfirmed])) == (user_id == "tess")
  expect may_change(user_id, five_pack([]), closed(five_pack([]), 270)) == (user_id == "tess")
  expect not may_change(user_id, was, five_pack([:unconfirmed]))
  expect not may_change(user_id, was, five_pack([:questioned, :confirmed]))
}

test "a pack is closed with no question open and the right refund, and is never reopened" {
  (confirmed, disputed) = (five_pack([:confirmed]), five_pack([:questioned]))
  expect may_change("tess", confirmed, closed(confirmed, 210))
  expect not may_change("tess", disputed, closed(disputed, 210))
  expect not may_change("tess", confirmed, closed(confirmed, each(209.99, 210.01)))
  expect not may_change("tess", confirmed, closed(confirmed, 210, is_tracked: false))
  expect not may_change("tess", closed(confirmed, 210), confirmed)
}

test "a session is saved with the time that it was recorded, which never changes" {
  var mistimed = five_pack([:unconfirmed])
  mistimed.sessions[0].recorded_at =
    each(none, some(Moment.epoch() - 1s), some(Moment.epoch() + 1s))
  expect not may_change("tess", each(five_pack([]), five_pack([:unconfirmed])), mistimed)
}

test "a pack isn't closed with an unconfirmed session that's under 72 hours old" {
  var pack = five_pack([:confirmed, :unconfirmed, :removed])
  (age, may_close) = each<(Duration?, Bool)>(
    (some(-1h), false),
    (some(72h - 1ms), false),
    (some(72h), true),
    (none, true),
  )
  pack.sessions[1].recorded_at = age.map(it => Moment.epoch() - it)
  expect may_change("tess", pack, closed(pack, 150)) == may_close
}

test "only a trainer voids a pack, which is open and unused, and then never changes" {
  (unused, used) = (five_pack([:removed]), five_pack([:removed, :confirmed]))
  expect may_change("tess", unused, voided(unused))
  expect not may_change(each("ann", "bo"), unused, voided(unused))
  expect not may_change("tess", used, voided(used))
  expect not may_change("tess", unused, voided(closed(unused, 270)))
  expect not may_change("tess", unused, voided(unused, at: Moment.epoch() - 1s))
  expect not may_change("tess", unused, voided(unused, currency: :eur))
  expect not may_change("tess", voided(unused), unused)
  expect not may_change("ann", voided(unused), Pack { ..voided(unused), is_stop_requested: true })
  expect not is_allowed("tess", db => db.packs.put("2", Private("bo", voided(five_pack([])))))
}

test "a void pack holds up no change of prices or currency, but any other pack does" {
  var before = State {}
  before.price_lists.insert(0, usual_prices())
  before.packs.insert("1", Private("ann", voided(five_pack([]))))
  other = each(voided(five_pack([])), five_pack([]), closed(five_pack([]), 270))
  before.packs.insert("2", Private("bo", other))
  backdating = broken_in(before, "tess", db => db.price_lists.put(1, usual_prices("2027-01-15")))
  converting = broken_in(before, "tess", db => {
    db.currency = :eur
    db.retired_lists = 1
  })

  expect (each(backdating, converting) == "") == (other.voiding is not none)
}

test "enabling a client gives them 72 hours for an unconfirmed session, however old" {
  var pack = five_pack([each(Status.unconfirmed, Status.confirmed)]), before = State {}
  pack.sessions[0].recorded_at = each(none, some(Moment.epoch() - 1000h))
  age = each(72h - 1ms, 72h)
  before.packs.insert("1", Private("ann", pack))
  before.enabled_at.insert("ann", Moment.epoch() - age)
  broken = broken_in(before, "tess", db => db.packs.put("1", Private("ann", closed(pack, 210))))
  expect (broken == "") == (age == 72h or pack.sessions[0].status is :confirmed)
}

test "only a trainer restarts a client's hours, from now, and she can't take that back" {
  expect is_allowed("tess", db => db.enabled_at.put("ann", Moment.epoch()))
  expect not is_allowed("ann", db => db.enabled_at.put("ann", Moment.epoch()))
  expect not is_allowed("tess", db => db.enabled_at.put("ann", Moment.epoch() - 1s))

  var before = State {}
  before.packs.insert("1", Private("ann", five_pack([])))
  id = each("ann", "bo")
  before.enabled_at.insert(id, Moment.epoch())
  expect (broken_in(before, "tess", db => db.enabled_at.remove(id)) == "") == (id == "bo")
}

test "a disabled client gets no new pack or session, and isn't held to an unconfirmed one" {
  var tx = saved_state.fake_tx("tess", Moment.epoch() + 100h, Role.trainer.rank())
  id = members.add_account(edit tx, "bo@example.com", members.no_password(), database)
    .to_member().id
  is_disabled = each(true, false)
  if is_disabled {
    members.disable(edit tx, id, members.allowed_by_app(), database)
  }

  var before = State {}, longer = five_pack([:unconfirmed, :unconfirmed])
  longer.sessions[1].recorded_at = tx.now
  before.price_lists.insert(0, usual_prices())
  before.packs.insert("1", Private(id, five_pack([:unconfirmed])))
  before.packs.insert("2", Private(id, five_pack([:confirmed])))
  (pack_id, pack, is_harmless) = each(
    ("3", five_pack([]), false),
    ("1", longer, false),
    ("1", closed(five_pack([:unconfirmed]), 210), false),
    ("1", five_pack([:removed]), true),
    ("2", closed(five_pack([:confirmed]), 210), true),
  )

  var after = copy before
  after.packs.put(pack_id, Private(id, pack))
  saved_state.run_rules(before, after, edit tx)
  expect (tx.broken_rule is none) == (is_harmless or not is_disabled)
}

// A pack that was closed at 210, with a payment of 100 in each of these states.
fn repaid(statuses: [Status], amount: Portion = 100, note: Str = "") -> Pack {
  payments = statuses.map(status => Payment {
    amount,
    entry: Entry { day: day("2027-02-03"), note, status },
  })

  Pack {
    ..five_pack([:confirmed]),
    payout: Payout { at: Moment.epoch(), refund: 210, is_tracked: true, payments },
  }
}

test "a closed pack's sessions and refund never change, and an old one isn't made owed" {
  (user_id, pack) = (each("tess", "ann"), five_pack([:confirmed]))
  for now in [
    closed(five_pack([:removed]), 270),
    closed(five_pack([:questioned]), 210),
    closed(five_pack([:confirmed, :unconfirmed]), 210),
    closed(pack, 209.99),
    closed(pack, 210, is_tracked: false),
    Pack { ..closed(pack, 210), is_stop_requested: true },
    Pack { ..pack, payout: Payout { at: Moment.epoch() + 1s, refund: 210, is_tracked: true } },
  ] {
    expect not may_change(user_id, closed(pack, 210), now)
  }

  expect not may_change(user_id, closed(pack, 210, is_tracked: false), closed(pack, 210))
  expect not may_change(user_id, pack, repaid([:unconfirmed]))
}

test "nobody rewrites or erases a payment, or brings one back" {
  (user_id, was) = (each("tess", "ann"), repaid([:confirmed]))
  for now in [repaid([]), repaid([:confirmed], amount: 99), repaid([:confirmed], note: "Cash")] {
    expect not may_change(user_id, was, now)
  }

  expect not may_change(user_id, repaid([:removed]), was)
}

test "each side changes only its own part of a payment" {
  (user_id, was) = (each("ann", "bo", "tess"), repaid([:unconfirmed]))
  expect may_change(user_id, was, repaid([each(:confirmed, :questioned)])) == (user_id == "ann")
  expect may_change(user_id, was, repaid([:removed])) == (user_id == "tess")
  expect may_change(user_id, was, repaid([:unconfirmed, :unconfirmed])) == (user_id == "tess")
  expect not may_change(user_id, was, repaid([:unconfirmed, :confirmed]))
  expect not may_change(user_id, repaid([:questioned]), was)
}

// A pack that was closed at 210, with a transfer toward the pack "2".
fn drawn_on(transfer: Transfer) -> Pack {
  transfers = Map<Text, Transfer>.of_pairs([("2", transfer)])
  Pack {
    ..five_pack([:confirmed]),
    payout: Payout { at: Moment.epoch(), refund: 210, is_tracked: true, transfers },
  }
}

// A new pack, toward which some of the refund of the pack "1" was put.
fn drawing(amount: Portion, paid: Amount = 270) -> Pack {
  var pack = five_pack([])
  pack.purchase.paid = paid
  pack.purchase.draws["1"] = amount
  pack
}

test "a refund only goes toward a new pack of its client's, and both packs say so" {
  (undrawn, drawn) = (repaid([]), drawn_on(Transfer { amount: 100 }))
  (source, owner, pack, is_fair) = each(
    (drawn, "ann", drawing(100), true),
    (drawn, "bo", drawing(100), false),
    (drawn, "ann", drawing(100, paid: 99.99), false),
    (drawn, "ann", drawing(101), false),
    (drawn, "ann", five_pack([]), false),
    (undrawn, "ann", drawing(100), false),
    (drawn_on(Transfer { amount: 100, is_void: true }), "ann", drawing(100), false),
  )

  broken = broken_by("tess", undrawn, db => {
    db.packs.put("1", Private("ann", source))
    db.packs.put("2", Private(owner, pack))
  })

  expect (broken == "") == is_fair
  expect not may_change(each("tess", "ann"), undrawn, drawn)
}

test "a transfer is struck out when its pack is voided, and in no other way" {
  var before = State {}
  (drawn, struck) =
    (drawn_on(Transfer { amount: 100 }), drawn_on(Transfer { amount: 100, is_void: true }))
  before.packs.insert("1", Private("ann", drawn))
  before.packs.insert("2", Private("ann", drawing(100)))
  source = each(drawn, struck, repaid([]), drawn_on(Transfer { amount: 99 }))
  is_void = each(true, false)
  broken = broken_in(before, "tess", db => {
    db.packs.put("1", Private("ann", source))
    if is_void { db.packs.put("2", Private("ann", voided(drawing(100)))) }
  })

  expect (broken == "") == (source == if is_void { struck } else { drawn })
}

// A pack whose one session has been moved to that place.
fn moved_to(pack_id: Str, position: Int = 0, status: Status = :removed) -> Pack {
  var pack = five_pack([status])
  pack.sessions[0].moved_to = Place { pack_id, position }
  pack
}

// A pack whose sessions all came from the first on that pack.
fn moved_from(pack_id: Str, statuses: [Status] = [:unconfirmed], note: Str = "") -> Pack {
  var pack = five_pack(statuses)
  for edit session in pack.sessions {
    session.note = note
    session.moved_from = Place { pack_id, position: 0 }
  }

  pack
}

// Whether Tess may change Ann's pack "1" and Bo's pack "2" together.
fn may_change_both(was: (Pack, Pack), now: (Pack, Pack)) -> Bool {
  var before = State {}
  before.packs.insert("1", Private("ann", was.0))
  before.packs.insert("2", Private("bo", was.1))
  broken = broken_in(before, "tess", db => {
    db.packs.put("1", Private("ann", now.0))
    db.packs.put("2", Private("bo", now.1))
  })

  broken == ""
}

test "a move changes both packs, and the session then counts exactly once" {
  (counting, unused) = (five_pack([:confirmed]), five_pack([]))
  expect may_change_both((counting, unused), (moved_to("2"), moved_from("1")))
  for now in [
    (moved_to("2"), unused),
    (counting, moved_from("1")),
    (five_pack([:removed]), moved_from("1")),
    (moved_to("2"), five_pack([:unconfirmed])),
    (moved_to("2", status: :confirmed), moved_from("1")),
    (moved_to("2", position: 1), moved_from("1")),
    (moved_to("2"), moved_from("1", [:unconfirmed, :unconfirmed])),
    (moved_to("2"), moved_from("1", note: "Something else")),
  ] {
    expect not may_change_both((counting, unused), now)
  }
}

test "a move brings back no removed session, and needs a new one on another pack" {
  moved = (moved_to("2"), moved_from("1"))
  expect not may_change_both((five_pack([:removed]), five_pack([])), moved)
  expect not may_change_both((five_pack([:confirmed]), five_pack([:unconfirmed])), moved)

  var within = moved_to("1", position: 1)
  within.sessions += moved_from("1").sessions
  expect not may_change("tess", five_pack([:confirmed]), within)
}

test "where a session was moved from or to is never rewritten" {
  user_id = each("tess", "ann")
  expect not may_change(user_id, moved_to("2"), each(moved_to("3"), five_pack([:removed])))
  expect not may_change(user_id, moved_from("2"), each(moved_from("3"), five_pack([:unconfirmed])))
  expect may_change("ann", moved_from("2"), moved_from("2", [:confirmed]))
  expect may_change("tess", moved_from("2"), moved_from("2", [:removed]))
}
