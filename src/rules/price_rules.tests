import server/private_rows { Private }
import ../../share/money { Currency, Money }
import ../../share/sample_prices { day, offer, usual_prices }
import ../pack { Purchase }
import ../testing/saved_packs { closed, five_pack, voided }
import ../testing/writes { broken_by, broken_in, is_allowed }

test "only a trainer publishes prices, and nobody rewrites them or their currency" {
  newer = usual_prices("2027-03-01")
  expect is_allowed("tess", db => db.price_lists.put(1, newer))
  expect not is_allowed("ann", db => db.price_lists.put(1, newer))
  expect not is_allowed("tess", db => db.price_lists.put(0, newer))
  expect not is_allowed("tess", db => db.price_lists.remove(0))
  expect not is_allowed("tess", db => { db.currency = :eur })
}

test "a change of currency retires the earlier prices for good, and nothing else does" {
  var before = State { retired_lists: 1 }
  for number in 0..2 { before.price_lists.insert(number, usual_prices()) }
  (currency, retired_lists) = (each(Currency.usd, Currency.eur), each(0..=2))
  broken = broken_in(before, "tess", db => {
    db.currency = currency
    db.retired_lists = retired_lists
  })

  expect (broken == "") == (retired_lists == if currency is :usd { 1 } else { 2 })
}

test "a new price list takes the next number" {
  expect broken_by(
    "tess",
    five_pack([]),
    db => db.price_lists.put(each(-1, 2), usual_prices("2027-03-01")),
  ) == "price lists are numbered in the order that they're published"
}

test "a pack gets one list and can have no other, whatever order they were published in" {
  var before = State {}
  for number, starts in ["2027-02-01", "2027-03-01", "2027-02-01", "2027-01-01"] {
    single = offer(1, Money.units(6_000 + number))
    before.price_lists.insert(number, PriceList { starts: day(starts), offers: [single] })
  }

  (bought, in_force) =
    each(("2027-01-31", 3), ("2027-02-01", 2), ("2027-02-28", 2), ("2999-01-01", 1))
  expect price_lookup.prices_on(before, day(bought)) == before.price_lists.get(in_force)
  for (number, prices) in before.price_lists.all().to_list() {
    sold = Pack(Purchase { day: day(bought), size: 1, paid: 60, prices })
    expect (broken_in(before, "tess", db => db.packs.put("1", Private("ann", sold))) == "")
      == (number == in_force)
  }
}

test "prices can't start between a pack's own and the day that it was bought" {
  pack = each(five_pack([]), closed(five_pack([]), 270))
  for starts in ["2026-12-31", "2027-02-02"] {
    expect broken_by("tess", pack, db => db.price_lists.put(1, usual_prices(starts))) == ""
  }

  for starts in ["2027-01-01", "2027-01-31", "2027-02-01"] {
    expect broken_by("tess", pack, db => db.price_lists.put(1, usual_prices(starts)))
      == "new prices don't reach the day that a pack was bought, unless it's void"
  }
}

test "a pack whose day an earlier build repriced holds up just the lists that reach that day" {
  var before = State {}
  before.price_lists.insert(0, usual_prices())
  before.price_lists.insert(1, usual_prices("2027-02-01"))
  before.packs.insert("1", Private("ann", five_pack([])))
  starts = each("2027-01-31", "2027-02-01", "2027-02-02")
  broken = broken_in(before, "tess", db => db.price_lists.put(2, usual_prices(starts)))
  expect (broken == "") == (starts != "2027-02-01")
}

test "prices can't be backdated past a pack in the change that sells it" {
  var before = State {}
  before.price_lists.insert(0, usual_prices())
  broken = broken_in(before, "tess", db => {
    db.packs.put("1", Private("ann", five_pack([])))
    db.price_lists.put(1, usual_prices("2027-01-15"))
  })

  expect broken == "new prices don't reach the day that a pack was bought, unless it's void"
}

test "a void pack holds up no change of prices or currency, but any other pack does" {
  var before = State {}
  before.price_lists.insert(0, usual_prices())
  before.packs.insert("1", Private("ann", voided(five_pack([]))))
  other = each(voided(five_pack([])), five_pack([]), closed(five_pack([]), 270))
  before.packs.insert("2", Private("bo", other))
  backdating = broken_in(before, "tess", db => db.price_lists.put(1, usual_prices("2027-01-15")))
  converting = broken_in(before, "tess", db => {
    db.currency = :eur
    db.retired_lists = 1
  })

  expect (each(backdating, converting) == "") == (other.voiding is not none)
}
