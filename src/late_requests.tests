// A request can come from a screen that's out of date, or be held up on its way.
import test_tabs
import server/scenarios { wait }
import ./main { play }
import ./sales { open_gym }
import ./steps { Step }

test "a pack isn't deleted unaware that its client has just asked for their money back"
    with scenarios, test_tabs {
  play(() => {
    gym = open_gym()
    tab = gym.tess.open_tab("/packs/{gym.pack_id}")
    tab.click("Delete")
    expect Step.ask_to_stop.is_accepted(gym)
    tab.click("Delete pack")
    expect gym.ann.open_tab("/").is_visible("Asked to stop")
  })
}

test "a Keep training that arrives late doesn't undo a newer request to stop"
    with scenarios, test_tabs {
  play(() => {
    gym = open_gym()
    expect Step.ask_to_stop.is_accepted(gym)
    tab = gym.ann.open_tab("/packs/{gym.pack_id}")
    tab.set_network(:late_request(20s))
    tab.click("Keep training")
    expect Step.keep_training.is_accepted(gym) and Step.ask_to_stop.is_accepted(gym)
    wait(1m)
    expect gym.summary().stage == :stopping
  })
}
