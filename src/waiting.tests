// A pack isn't closed until its client has had a chance to check each session.
import calls { Seen }
import server/scenarios { kill, start, wait }
import ./main { play, refusal }
import ./sales { Gym, open_newer_gym }
import ./sessions { ShownSession, newest, recording }
import ./steps { Request, Step }
import ./stopping { closing, requesting_stop }

fn unconfirmed(gym: Gym) -> List<ShownSession> {
  gym.ann.send(Server.sessions.list(gym.pack_id)).filter(it => it.status is :unconfirmed)
}

test "sessions that are recorded after a request to stop can be questioned" with scenarios {
  play(() => {
    gym = open_newer_gym()
    for _ in 0..3 {
      gym.tess.send(recording(gym))
      gym.ann.send(Server.sessions.confirm(newest(gym)))
    }

    gym.ann.send(requesting_stop(gym, true))
    for _ in 0..6 { gym.tess.send(recording(gym, "2027-02-19")) }
    expect refusal(gym.tess, closing(gym))
      == "This pack can't be closed yet. Its client has 72 hours to check 6 sessions."

    for session in unconfirmed(gym) {
      gym.ann.send(Server.sessions.question(Seen.of(session), "I wasn't there."))
    }

    for session in gym.ann.send(Server.sessions.list(gym.pack_id)) {
      if session.status is :questioned { gym.tess.send(Server.sessions.remove(Seen.of(session))) }
    }

    gym.tess.send(closing(gym))
    expect gym.summary().stage is :closed and gym.summary().refund == 300
  })
}

type Event = step(Step) | record | pass_an_hour | pass_a_day | restart

// A plain model of the rule, which has the hours that are left for each session.
data Model { hours_left: List<Int> = [] }

fn Model.play(edit self, event: Event, gym: Gym) {
  match event {
    :step(step) => if step.is_accepted(gym) and step is :record { @hours_left.push(72) }
    :record => @play(:step(:record), gym)
    :pass_an_hour => @pass(1)
    :pass_a_day => @pass(24)
    :restart => {
      kill()
      start([])
    }
  }
}

fn Model.pass(edit self, hours: Int) {
  wait(1h * hours, jumps: 4)
  for edit left in @hours_left { left = max(0, left - hours) }
}

fn Model.hours_to_wait(self, gym: Gym) -> Int {
  unconfirmed(gym).map(it => @hours_left[it.position]).max() else 0
}

fn is_closed(gym: Gym) -> Bool { Request { sender: gym.tess, call: closing(gym) }.send() }

test "whatever has gone before, a pack can be closed just when its client's time is up" (
  events: [Event; 10],
) with scenarios {
  set_time_limit(5m)
  play(() => {
    gym = open_newer_gym()
    var model = Model {}
    for event in events {
      model.play(event, gym)
      if model.hours_to_wait(gym) > 0 or gym.summary().questioned > 0 { expect not is_closed(gym) }
    }

    for session in gym.ann.send(Server.sessions.list(gym.pack_id)) {
      if session.status is :questioned { gym.ann.send(Server.sessions.confirm(Seen.of(session))) }
    }

    if model.hours_to_wait(gym) > 0 {
      model.pass(model.hours_to_wait(gym) - 1)
      expect not is_closed(gym)
      model.pass(1)
    }

    expect is_closed(gym)
  })
}
