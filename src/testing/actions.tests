// The call that a screen that's up to date would make for each action. A test then sends it.
import calls { ExportCall, Seen }
import server/scenarios { TestClient }
import ../../share/money { Amount, Portion }
import ../../share/price_list { Offer, PackSize }
import ../../share/sample_prices { day, usual_offers }
import ../entry { Note }
import ../moves
import ../packs
import ../payments
import ../prices
import ../sales { Sale }
import ../sessions
import ../shown_entry { ShownEntry }
import ../stopping
import ./gym { Gym, listed }

pub fn publishing(trainer: TestClient, offers: List<Offer>, starts: Str) -> ExportCall<()> {
  list_count = trainer.send(Server.prices.history()).published
  Server.prices.publish(Seen.of(list_count), offers, day(starts), :usd)
}

pub fn selling(
  client_id: Str,
  size: PackSize,
  paid: Amount,
  bought: Str = "2027-02-01",
  offers: List<Offer> = usual_offers(),
) -> ExportCall<Text> {
  Server.sales.sell(Seen.of(offers), Seen.of(0), Sale { client_id, day: day(bought), size, paid })
}

// Sells the gym's client a pack, with some of what they're owed put toward it.
pub fn drawing(
  gym: Gym,
  from_refunds: Amount,
  size: PackSize = 10,
  paid: Amount = 480,
) -> ExportCall<Text> {
  payout_changes =
    gym.trainer.send(Server.packs.of_client(gym.client_id)).packs.sum(it => it.payout_changes)
  sale = Sale { client_id: gym.client_id, day: day("2027-02-10"), size, paid, from_refunds }
  Server.sales.sell(Seen.of(usual_offers()), Seen.of(payout_changes), sale)
}

pub fn voiding(gym: Gym) -> ExportCall<()> { Server.sales.void(Seen.of(gym.summary())) }

pub fn recording(gym: Gym, date: Str = "2027-02-10", note: Note = "") -> ExportCall<()> {
  Server.sessions.record(gym.pack_id, Seen.of(gym.summary().recorded), day(date), note)
}

// Moves one pack's newest session to the other.
pub fn moving(from: Gym, to: Gym) -> ExportCall<()> { moving_one(listed(from)[0], to) }

pub fn moving_one(session: ShownEntry, to: Gym) -> ExportCall<()> {
  Server.moves.move(Seen.of(session), to.pack_id, Seen.of(to.summary().recorded))
}

pub fn requesting_stop(gym: Gym, is_requested: Bool) -> ExportCall<()> {
  seen = Seen.of(gym.client.send(Server.packs.detail(gym.pack_id)).stop_changes)
  Server.stopping.set_requested(gym.pack_id, seen, is_requested)
}

pub fn closing(gym: Gym) -> ExportCall<()> { Server.stopping.close(Seen.of(gym.summary())) }

pub fn paying(
  gym: Gym,
  amount: Portion,
  date: Str = "2027-03-01",
  note: Note = "",
) -> ExportCall<()> {
  Server.payments.record(
    gym.pack_id,
    Seen.of(gym.summary().payout_changes),
    amount,
    day(date),
    note,
  )
}
