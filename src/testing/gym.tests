// The packs that scenes start from, and ways to read and use them.
import calls { ExportCall, Seen }
import server/scenarios { TestClient }
import ../../share/money { Amount }
import ../../share/price_list { Offer, PackSize }
import ../../share/sample_prices { usual_offers }
import ../entry { Status }
import ../packs { Summary }
import ../payments { ShownPayment }
import ../people
import ../sessions
import ../shown_entry { ShownEntry }
import ./accounts { invited, signed_in }
import ./actions { closing, paying, publishing, recording, selling }

// A pack, with its client and a trainer.
pub data Gym { trainer: TestClient, client: TestClient, client_id: Text, pack_id: Text }

// Sells a pack to someone who has an account.
pub fn Gym.new(
  trainer: TestClient,
  client: TestClient,
  client_id: Text,
  size: PackSize = 5,
  paid: Amount = 270,
  bought: Str = "2027-02-01",
  offers: List<Offer> = usual_offers(),
) -> Gym {
  pack_id = trainer.send(selling(client_id, size, paid, bought, offers))
  Gym { trainer, client, client_id, pack_id }
}

// Invites someone, and sells them a pack.
pub fn new_client(
  trainer: TestClient,
  name: Str,
  size: PackSize = 5,
  paid: Amount = 270,
  bought: Str = "2027-02-01",
  offers: List<Offer> = usual_offers(),
  mailbox: Str? = none,
) -> Gym {
  (client, client_id) = invited(name, mailbox: mailbox)
  Gym(trainer, client, client_id, size, paid, bought, offers)
}

// The same two people, with another pack.
pub fn Gym.with_pack(self, sale: ExportCall<Text>) -> Gym {
  Gym { ..self, pack_id: @trainer.send(sale) }
}

// ## Where scenes start

// Signs Tess in, and has her publish the usual prices.
pub fn trainer_with_prices(starts: Str = "2027-01-01") -> TestClient {
  tess = signed_in("tess")
  tess.send(publishing(tess, usual_offers(), starts))
  tess
}

// Tess has sold Ann a 10-pack, for 480 on February 1.
pub fn open_gym() -> Gym { new_client(trainer_with_prices(), "Ann", 10, 480) }

// The same, but the prices have been in force for a month, and she bought it 20 days ago.
pub fn open_newer_gym() -> Gym {
  new_client(trainer_with_prices("2027-02-01"), "Ann", 10, 480, bought: "2027-02-09")
}

// Ann's 10-pack has been closed after three sessions, at 300.
pub fn closed_gym() -> Gym {
  gym = open_newer_gym()
  close_after(gym, 3)
  gym
}

// Ann's 5-pack has been closed at 30, and then her 10-pack at 420. Tess has paid 10 on each.
pub fn partly_paid_packs() -> (Gym, Gym) {
  ten = open_newer_gym()
  five = ten.with_pack(selling(ten.client_id, 5, 270))
  close_after(five, 4)
  close_after(ten, 1)
  for pack in [five, ten] { pack.trainer.send(paying(pack, 10)) }
  (five, ten)
}

// ## Reading a pack

pub fn Gym.summary(self) -> Summary { @trainer.send(Server.packs.detail(@pack_id)).summary }

// Its sessions, newest first.
pub fn listed(gym: Gym) -> List<ShownEntry> { gym.trainer.send(Server.sessions.list(gym.pack_id)) }

pub fn with_status(gym: Gym, status: Status) -> List<ShownEntry> {
  listed(gym).filter(it => it.status == status)
}

pub fn newest(gym: Gym) -> Seen<ShownEntry> {
  Seen.of(gym.client.send(Server.sessions.list(gym.pack_id))[0])
}

pub fn last_payment(gym: Gym) -> Seen<ShownPayment> {
  Seen.of(gym.client.send(Server.payments.list(gym.pack_id))[0])
}

// ## Using a pack

// Records a session on each day from February 1.
pub fn train(gym: Gym, count: Int) {
  for number in 1..=count {
    gym.trainer.send(recording(gym, "2027-02-{number.zero_pad(2)}"))
  }
}

// Has the client confirm each session that has this status.
pub fn confirm_each(gym: Gym, status: Status = :unconfirmed) {
  for session in with_status(gym, status) {
    gym.client.send(Server.sessions.confirm(Seen.of(session)))
  }
}

// Records that many sessions, has the client confirm them, and closes the pack.
pub fn close_after(gym: Gym, sessions: Int) {
  for _ in 0..sessions { gym.trainer.send(recording(gym)) }
  confirm_each(gym)
  gym.trainer.send(closing(gym))
}

pub fn set_disabled(gym: Gym, is_disabled: Bool) {
  gym.trainer.send(Server.people.set_disabled(gym.client_id, is_disabled))
}
