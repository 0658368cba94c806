// A pack isn't closed until its client has had a chance to check each session.
import calls { Seen }
import test_tabs { BrowserTab, css }
import server/scenarios { kill, start, wait }
import ./main { play }
import ./sessions
import ./testing/accounts { signed_in }
import ./testing/actions { closing, recording, requesting_stop }
import ./testing/gym { Gym, confirm_each, newest, open_newer_gym, set_disabled, with_status }
import ./testing/sending { Request, refusal }
import ./testing/steps { Step }

fn is_closed(gym: Gym) -> Bool { Request { sender: gym.trainer, call: closing(gym) }.send() }

fn notices(tab: BrowserTab) -> List<Text> { tab.texts(css(".wait")) }

test "sessions that are recorded after a request to stop can be questioned"
    with scenarios, test_tabs {
  play(() => {
    gym = open_newer_gym()
    for _ in 0..3 { gym.trainer.send(recording(gym)) }
    confirm_each(gym)
    gym.client.send(requesting_stop(gym, true))
    for _ in 0..6 { gym.trainer.send(recording(gym, "2027-02-19")) }
    expect refusal(gym.trainer, closing(gym))
      == "This pack can't be closed yet. Its client has 72 hours to check 6 sessions."
    held = "6 sessions hold up closing until Mar 4, 2027, 9:00 AM."
    expect notices(gym.trainer.open_tab("/packs/{gym.pack_id}"))
      == ["{held} That ends sooner if Ann confirms them."]
    for address in ["/", "/packs/{gym.pack_id}"] {
      expect notices(gym.client.open_tab(address))
        == ["{held} That gives you time to question them, and ends sooner if you confirm them."]
    }

    for session in with_status(gym, :unconfirmed) {
      gym.client.send(Server.sessions.question(Seen.of(session), "I wasn't there."))
    }

    for session in with_status(gym, :questioned) {
      gym.trainer.send(Server.sessions.remove(Seen.of(session)))
    }

    gym.trainer.send(closing(gym))
    expect gym.summary().stage is :closed and gym.summary().refund == 300
  })
}

// Records a session on Monday at 10:00, and another on Tuesday at 10:00.
fn gym_on_tuesday() -> Gym {
  gym = open_newer_gym()
  wait(1h)
  gym.trainer.send(recording(gym, "2027-03-01"))
  wait(24h)
  gym.trainer.send(recording(gym, "2027-03-02"))
  gym
}

test "the wait ends 72 hours after the last session was recorded, even after a restart"
    with scenarios {
  play(() => {
    gym = gym_on_tuesday()
    wait(24h)
    kill()
    start([])
    wait(47h + 59m)
    expect refusal(gym.trainer, closing(gym))
      == "This pack can't be closed yet. Its client has 72 hours to check 1 session."
    wait(1m)
    expect is_closed(gym) and gym.summary().refund == 360
  })
}

test "a session that's confirmed isn't waited for" with scenarios {
  play(() => {
    gym = gym_on_tuesday()
    gym.client.send(Server.sessions.confirm(newest(gym)))
    confirms_both = each(true, false)
    if confirms_both {
      confirm_each(gym)
    } else {
      wait(47h + 59m)
      expect not is_closed(gym)
      wait(1m)
    }

    expect is_closed(gym) and gym.summary().refund == 360
  })
}

test "a question blocks closing however old it is, and however late it came" with scenarios {
  play(() => {
    gym = open_newer_gym()
    gym.trainer.send(recording(gym))
    wait(80h)
    gym.client.send(Server.sessions.question(newest(gym), "I was away."))
    expect not is_closed(gym)
    wait(168h)
    expect not is_closed(gym)
    confirm_each(gym, :questioned)
    expect is_closed(gym) and gym.summary().refund == 420
  })
}

test "a page that's left open counts the sessions down, and then offers to close the pack"
    with scenarios, test_tabs {
  set_time_limit(5m)
  play(() => {
    gym = gym_on_tuesday()
    wait(47h + 59m)
    tab = gym.trainer.open_tab("/packs/{gym.pack_id}")
    until = "up closing until Mar 5, 2027, 10:00 AM. That ends sooner if Ann confirms"
    expect notices(tab) == ["2 sessions hold {until} them."]
    wait(1m)
    expect notices(tab) == ["1 session holds {until} it."]
    wait(23h + 59m)
    expect tab.is_disabled("Close pack")
    wait(1m)
    expect notices(tab).is_empty()
    for label in ["Close pack", "Close and refund"] { tab.click(label) }
    expect gym.summary().stage is :closed
  })
}

test "the trainer isn't told that a pack can be closed while it waits" with scenarios, test_tabs {
  play(() => {
    gym = open_newer_gym()
    for _ in 0..10 { gym.trainer.send(recording(gym)) }
    gym.client.send(Server.sessions.confirm(newest(gym)))
    tab = gym.trainer.open_tab("/")
    held = "9 sessions hold up closing until Mar 4, 2027, 9:00 AM."
    expect tab.texts(css(".to-do p")) == ["Ann has no sessions left.", held]

    gym.client.send(requesting_stop(gym, true))
    wait(5s)
    expect tab.texts(css(".to-do p")) == ["Ann has asked to stop, for a refund of $0.", held]

    gym.client.send(requesting_stop(gym, false))
    confirm_each(gym)
    wait(5s)
    expect tab.texts(css(".to-do p")) == ["Ann has no sessions left, so the pack can be closed."]
  })
}

type Event = step(Step) | record | pass_an_hour | pass_a_day | restart | disable_for_a_day | enable

// A plain model of the rule, which has the hours that are left for each session.
data Model { hours_left: List<Int> = [] }

fn Model.play(edit self, event: Event, edit gym: Gym) {
  match event {
    :step(step) => if step.is_accepted(gym) and step is :record | :move_in { @hours_left.push(72) }
    :record => @play(:step(:record), edit gym)
    :pass_an_hour => @pass(1)
    :pass_a_day => @pass(24)
    :restart => {
      kill()
      start([])
    }
    :disable_for_a_day => {
      set_disabled(gym, true)
      @pass(24)
      expect not Request { sender: gym.trainer, call: recording(gym) }.send()
      if gym.summary().unconfirmed > 0 { expect not is_closed(gym) }
      set_disabled(gym, false)
      gym.client = signed_in("ann")
      @hours_left.fill(72)
    }
    :enable => set_disabled(gym, false)  // She's enabled already, so this changes nothing.
  }
}

fn Model.pass(edit self, hours: Int) {
  wait(1h * hours, jumps: 4)
  for edit left in @hours_left { left = max(0, left - hours) }
}

fn Model.hours_to_wait(self, gym: Gym) -> Int {
  with_status(gym, :unconfirmed).map(it => @hours_left[it.position]).max() else 0
}

test "whatever has gone before, a pack can be closed just when its client's time is up" (
  events: [Event; 10],
) with scenarios {
  set_time_limit(5m)
  play(() => {
    var gym = open_newer_gym(), model = Model {}
    for event in events {
      model.play(event, edit gym)
      if model.hours_to_wait(gym) > 0 or gym.summary().questioned > 0 { expect not is_closed(gym) }
    }

    confirm_each(gym, :questioned)
    if model.hours_to_wait(gym) > 0 {
      model.pass(model.hours_to_wait(gym) - 1)
      expect not is_closed(gym)
      model.pass(1)
    }

    expect is_closed(gym)
  })
}
