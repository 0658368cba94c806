// Everything that either side can do to a pack, for the tests that draw a series of steps.
import calls { Seen }
import ../../share/money { Amount }
import ../../share/price_list { PackSize }
import ../packs
import ../sessions
import ../shown_entry { ShownEntry }
import ./actions { moving_one, recording, requesting_stop, selling }
import ./gym { Gym, listed }
import ./sending { Request }

pub type Step =
  | record
  | question
  | answer
  | confirm
  | remove
  | move_out
  | move_in
  | ask_to_stop
  | keep_training

// What a screen that's up to date would send. A step that needs a session takes the newest.
pub fn Step.request(self, gym: Gym) -> Request? {
  Gym { trainer, client, pack_id, .. } = gym
  seen = client.send(Server.sessions.list(pack_id)).first().map(it => Seen.of(it))
  (sender, call) = match self {
    :record => (trainer, recording(gym))
    :question => (client, Server.sessions.question(try seen, "I was away."))
    :answer => (trainer, Server.sessions.answer(try seen, "You weren't."))
    :confirm => (client, Server.sessions.confirm(try seen))
    :remove => (trainer, Server.sessions.remove(try seen))
    :move_out => (trainer, moving_one(try seen?.value, spare_pack(gym, 20, 840)))
    :move_in => (trainer, moving_one(misplaced_session(gym), gym))
    :ask_to_stop => (client, requesting_stop(gym, true))
    :keep_training => (client, requesting_stop(gym, false))
  }

  Request { sender, call }
}

// Another pack of the client's that has room, which is sold if they have none of that size.
fn spare_pack(gym: Gym, size: PackSize, price: Amount) -> Gym {
  spare = gym.client.send(Server.packs.list()).first_where(it => it.size == size and it.left > 0)
  Gym { ..gym, pack_id: spare?.id else gym.trainer.send(selling(gym.client_id, size, price)) }
}

fn misplaced_session(gym: Gym) -> ShownEntry {
  spare = spare_pack(gym, 5, 270)
  if spare.summary().used == 0 { gym.trainer.send(recording(spare)) }
  copy listed(spare)[0]
}

pub fn Step.is_accepted(self, gym: Gym) -> Bool { @request(gym)?.send() else false }
