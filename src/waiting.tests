// A pack isn't closed until its client has had a chance to check each session.
import calls { Seen }
import server/scenarios
import ./main { play, refusal }
import ./sales { Gym, open_newer_gym }
import ./sessions { ShownSession, newest, recording }
import ./stopping { closing, requesting_stop }

fn unconfirmed(gym: Gym) -> List<ShownSession> {
  gym.ann.send(Server.sessions.list(gym.pack_id)).filter(it => it.status is :unconfirmed)
}

test "sessions that are recorded after a request to stop can be questioned" with scenarios {
  play(() => {
    gym = open_newer_gym()
    for _ in 0..3 {
      gym.tess.send(recording(gym))
      gym.ann.send(Server.sessions.confirm(newest(gym)))
    }

    gym.ann.send(requesting_stop(gym, true))
    for _ in 0..6 { gym.tess.send(recording(gym, "2027-02-19")) }
    expect refusal(gym.tess, closing(gym))
      == "This pack can't be closed yet. Its client has 72 hours to check 6 sessions."

    for session in unconfirmed(gym) {
      gym.ann.send(Server.sessions.question(Seen.of(session), "I wasn't there."))
    }

    for session in gym.ann.send(Server.sessions.list(gym.pack_id)) {
      if session.status is :questioned { gym.tess.send(Server.sessions.remove(Seen.of(session))) }
    }

    gym.tess.send(closing(gym))
    expect gym.summary().stage is :closed and gym.summary().refund == 300
  })
}
