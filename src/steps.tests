// Everything that either side can do to a pack, for the tests that draw a series of steps.
import calls { ExportCall, Seen }
import server/scenarios { TestClient }
import ./sales { Gym }
import ./sessions { recording }
import ./stopping { closing, requesting_stop }

pub type Step = record | question | answer | confirm | remove | ask_to_stop | keep_training

pub data Request { sender: TestClient, call: ExportCall<()> }

// Returns whether it was accepted. A refusal has to be a deliberate one.
pub fn Request.send(self) -> Bool {
  status = @sender.post_call(@call).status()
  expect status < 500
  status == 200
}

// What a screen that's up to date would send. A step that needs a session takes the newest.
pub fn Step.request(self, gym: Gym) -> Request? {
  Gym { tess, ann, pack_id, .. } = gym
  seen = ann.send(Server.sessions.list(pack_id)).first().map(it => Seen.of(it))
  (sender, call) = match self {
    :record => (tess, recording(gym))
    :question => (ann, Server.sessions.question(try seen, "I was away."))
    :answer => (tess, Server.sessions.answer(try seen, "You weren't."))
    :confirm => (ann, Server.sessions.confirm(try seen))
    :remove => (tess, Server.sessions.remove(try seen))
    :ask_to_stop => (ann, requesting_stop(gym, true))
    :keep_training => (ann, requesting_stop(gym, false))
  }

  Request { sender, call }
}

pub fn Step.is_accepted(self, gym: Gym) -> Bool { @request(gym)?.send() else false }
