// The packs that scenes start from, and ways to read and use them.
import calls { ExportCall, Seen }
import server/scenarios { TestClient, anonymous, checkpoint }
import ../../share/sample_prices { usual_offers }
import ../entry { Status }
import ../packs { Summary }
import ../payments { ShownPayment }
import ../people
import ../reset
import ../sessions { ShownEntry }
import ./accounts { id_of, invited, mailed_code, signed_in }
import ./actions { closing, paying, publishing, recording, selling }

// A pack, with its client and a trainer.
pub data Gym { trainer: TestClient, client: TestClient, client_id: Text, pack_id: Text }

// Signs Tess in, and has her publish the usual prices.
pub fn trainer_with_prices(starts: Str = "2027-01-01") -> TestClient {
  tess = signed_in("tess")
  tess.send(publishing(tess, usual_offers(), starts))
  tess
}

// Tess has sold Ann a 10-pack, for 480 on February 1.
pub fn open_gym() -> Gym {
  (tess, (ann, ann_id)) = (trainer_with_prices(), invited("Ann"))
  pack_id = tess.send(selling(ann_id, 10, 480))
  Gym { trainer: tess, client: ann, client_id: ann_id, pack_id }
}

// The same, but the prices have been in force for a month, and she bought it 20 days ago.
pub fn open_newer_gym() -> Gym {
  (tess, (ann, ann_id)) = (trainer_with_prices("2027-02-01"), invited("Ann"))
  pack_id = tess.send(selling(ann_id, 10, 480, bought: "2027-02-09"))
  Gym { trainer: tess, client: ann, client_id: ann_id, pack_id }
}

// Ann's 10-pack has been closed after three sessions, at 300.
pub fn closed_gym() -> Gym {
  gym = open_newer_gym()
  close_after(gym, 3)
  gym
}

// Ann's 5-pack has been closed at 30, and then her 10-pack at 420. Tess has paid 10 on each.
pub fn partly_paid_packs() -> (Gym, Gym) {
  ten = open_newer_gym()
  five = ten.with_pack(selling(ten.client_id, 5, 270))
  close_after(five, 4)
  close_after(ten, 1)
  for pack in [five, ten] { pack.trainer.send(paying(pack, 10)) }
  (five, ten)
}

pub fn Gym.with_pack(self, sale: ExportCall<Text>) -> Gym {
  Gym { ..self, pack_id: @trainer.send(sale) }
}

// Another client's unused 5-pack.
pub fn bos_pack(gym: Gym) -> Gym {
  (bo, bo_id) = invited("Bo")
  Gym { ..gym, client: bo, client_id: bo_id }.with_pack(selling(bo_id, 5, 270))
}

// A new client's unused 5-pack. Their address is `mailbox` at example.com.
pub fn pack_for(gym: Gym, name: Str, mailbox: Str) -> Gym {
  since = checkpoint()
  gym.trainer.send(Server.people.invite(name, "{mailbox}@example.com"))
  anonymous().send(Server.reset.set_password(mailed_code(mailbox, since), "a-password"))
  id = id_of(gym.trainer, mailbox)
  Gym { ..gym, client: signed_in(mailbox), client_id: id }.with_pack(selling(id, 5, 270))
}

// ## Reading a pack

pub fn Gym.summary(self) -> Summary { @trainer.send(Server.packs.detail(@pack_id)).summary }

pub fn listed(gym: Gym) -> List<ShownEntry> { gym.trainer.send(Server.sessions.list(gym.pack_id)) }

pub fn with_status(gym: Gym, status: Status) -> List<ShownEntry> {
  gym.trainer.send(Server.sessions.list(gym.pack_id)).filter(it => it.status == status)
}

pub fn newest(gym: Gym) -> Seen<ShownEntry> {
  Seen.of(gym.client.send(Server.sessions.list(gym.pack_id))[0])
}

pub fn last_payment(gym: Gym) -> Seen<ShownPayment> {
  Seen.of(gym.client.send(Server.payments.list(gym.pack_id))[0])
}

// ## Using a pack

// Records a session on each day from February 1.
pub fn train(gym: Gym, count: Int) {
  for number in 1..=count {
    gym.trainer.send(recording(gym, "2027-02-{number.zero_pad(2)}"))
  }
}

// Has the client confirm each session that has this status.
pub fn confirm_each(gym: Gym, status: Status = :unconfirmed) {
  for session in with_status(gym, status) {
    gym.client.send(Server.sessions.confirm(Seen.of(session)))
  }
}

pub fn close_after(gym: Gym, sessions: Int) {
  for _ in 0..sessions { gym.trainer.send(recording(gym)) }
  confirm_each(gym)
  gym.trainer.send(closing(gym))
}

pub fn set_disabled(gym: Gym, is_disabled: Bool) {
  gym.trainer.send(Server.people.set_disabled(gym.client_id, is_disabled))
}
