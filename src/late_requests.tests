// A request can come from a screen that's out of date, or be held up on its way.
import test_tabs
import server/scenarios { wait }
import ./main { play }
import ./packs { Detail }
import ./sessions
import ./shown_entry { ShownEntry }
import ./testing/actions { closing, voiding }
import ./testing/gym { Gym, open_gym }
import ./testing/sending { Request }
import ./testing/steps { Step }

test "a pack isn't voided unaware that its client has just asked for their money back"
    with scenarios, test_tabs {
  play(() => {
    gym = open_gym()
    tab = gym.trainer.open_tab("/packs/{gym.pack_id}")
    tab.click("Void")
    expect Step.ask_to_stop.is_accepted(gym)
    tab.click("Void pack")
    expect gym.client.open_tab("/").is_visible("Asked to stop")
  })
}

test "a Keep training that arrives late doesn't undo a newer request to stop"
    with scenarios, test_tabs {
  play(() => {
    gym = open_gym()
    expect Step.ask_to_stop.is_accepted(gym)
    tab = gym.client.open_tab("/packs/{gym.pack_id}")
    tab.set_network(:late_request(20s))
    tab.click("Keep training")
    expect Step.keep_training.is_accepted(gym) and Step.ask_to_stop.is_accepted(gym)
    wait(1m)
    expect gym.summary().stage == :stopping
  })
}

data Screen { detail: Detail, sessions: List<ShownEntry> }

fn screen_of(gym: Gym) -> Screen {
  Screen {
    detail: gym.client.send(Server.packs.detail(gym.pack_id)),
    sessions: gym.client.send(Server.sessions.list(gym.pack_id)),
  }
}

// Whether the thing that a step decides on has changed.
fn has_changed(step: Step, was: Screen, now: Screen) -> Bool {
  match step {
    :record | :move_in => was.sessions.size != now.sessions.size
    :question | :answer | :confirm | :remove | :move_out => not now.sessions.has(was.sessions[0])
    :ask_to_stop | :keep_training => was.detail.is_stop_requested != now.detail.is_stop_requested
  }
}

// Before each step, this holds back every request that could be sent. One that's been overtaken is
// sent after each later step, so also when its subject has been changed back.
test "no request that's been overtaken changes a pack" (steps: [Step; 10]) with scenarios {
  set_time_limit(5m)
  play(() => {
    gym = open_gym()
    var held = List<(Step, Screen, Request)>(), overtaken = List<Request>()
    for step in steps {
      (was, endings) = (screen_of(gym), [closing(gym), voiding(gym)])
      for other in Step.all {
        if other.request(gym) is some(request) { held.push((other, was, request)) }
      }

      if not step.is_accepted(gym) { continue }
      now = screen_of(gym)
      overtaken += held.filter(it => has_changed(it.0, it.1, now)).map(it => it.2)
      held.retain(it => not has_changed(it.0, it.1, now))
      for request in overtaken {
        if request.send() { expect screen_of(gym) == now }
      }

      // The wait mustn't be what refuses a Close that's out of date.
      if step is :record | :move_in { wait(72h, jumps: 4) }
      if now.detail.summary != was.detail.summary {
        for call in endings { expect not Request { sender: gym.trainer, call }.send() }
      }
    }
  })
}
