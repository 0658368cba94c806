// A pack that was recorded by mistake stays on record.
import calls { Seen }
import test_tabs { css }
import server/scenarios { checkpoint, kill, start, wait }
import ../share/sample_prices { day, usual_offers }
import ./main { play }
import ./packs
import ./prices
import ./sessions
import ./testing/accounts { invited }
import ./testing/actions { closing, recording, requesting_stop, selling, voiding }
import ./testing/gym { Gym, newest, open_gym, open_newer_gym, train }
import ./testing/screens { figures }
import ./testing/sending { mail_to, refusal }
import ./testing/steps { Step }

// Ann has questioned her only session and asked to stop, and Tess has removed the session.
fn gym_after_dispute() -> Gym {
  gym = open_newer_gym()
  for step in [Step.record, :question, :ask_to_stop, :remove] { expect step.is_accepted(gym) }
  wait(1m)
  gym
}

test "a pack can only be voided by a trainer, and while no session counts" with scenarios {
  play(() => {
    gym = open_gym()
    train(gym, 1)
    expect refusal(gym.trainer, voiding(gym)) == "This pack has been used, so close it instead."
    gym.trainer.send(Server.sessions.remove(newest(gym)))
    expect refusal(gym.client, voiding(gym)) == "Only this pack's trainer can do that."
    gym.trainer.send(voiding(gym))
    expect gym.client.send(Server.packs.list()).map(it => it.stage) == [:void]
  })
}

test "a client keeps what they paid and said, and is mailed, when their pack is voided"
    with scenarios {
  play(() => {
    (gym, since) = (gym_after_dispute(), checkpoint())
    gym.trainer.send(voiding(gym))
    wait(1m)
    expect gym.client.send(Server.packs.list()).map(it => it.paid) == [480]
    expect gym.client.send(Server.sessions.list(gym.pack_id))[0].messages[0].text == "I was away."
    expect mail_to("ann", since)
      == ["Your pack has been voided.\n\nhttps://app.example/packs/{gym.pack_id}"]
  })
}

test "a void pack takes no changes, even after a restart, and is still private" with scenarios {
  play(() => {
    (gym, (bo, _)) = (gym_after_dispute(), invited("Bo"))
    gym.trainer.send(voiding(gym))
    kill()
    start([])

    is_void = "This pack is void, so it can't change."
    for call in [recording(gym), closing(gym), voiding(gym)] {
      expect refusal(gym.trainer, call) == is_void
    }

    for call in [requesting_stop(gym, false), Server.sessions.question(newest(gym), "Why?")] {
      expect refusal(gym.client, call) == is_void
    }

    expect refusal(bo, Server.packs.detail(gym.pack_id)) == "That pack can't be found."
    expect refusal(bo, Server.sessions.list(gym.pack_id)) == "That pack can't be found."
    expect bo.send(Server.packs.list()).is_empty()
  })
}

test "a trainer voids a pack that she recorded by mistake" with scenarios, test_tabs {
  play(() => {
    gym = open_gym()
    tab = gym.trainer.open_tab("/packs/{gym.pack_id}")
    tab.click("Void")
    tab.click("Void pack")
    expect tab.texts(css("h1 .badge")) == ["Void"]
  })
}

test "both sides see a void pack, with nothing on offer and nothing to do"
    with scenarios, test_tabs {
  play(() => {
    gym = gym_after_dispute()
    wait(24h)
    gym.trainer.send(voiding(gym))
    for tab in [gym.client.open_tab("/"), gym.trainer.open_tab("/people/{gym.client_id}")] {
      expect figures(tab).is_empty() and not tab.is_visible("Closed packs")
      expect tab.texts(css(".void-packs :is(small, span)"))
        == ["Bought Feb 9, 2027 for $480", "Voided on Mar 2, 2027"]

      tab.click("10-session pack")
      expect tab.texts(css("h1 .badge")) == ["Void"]
      expect tab.has_text(css("main"), "Bought Feb 9, 2027 for $480")
      expect tab.texts(css(".alert"))
        == ["Voided on Mar 2, 2027. This pack offers no sessions and no refund."]
      expect tab.is_visible("Removed, not charged") and tab.is_visible("I was away.")
      expect figures(tab).is_empty() and tab.count(css("main :is(button, .receipt, .chart)")) == 0
    }

    expect gym.client.open_tab("/").is_visible("See the prices")
  })
}

test "the trainer's totals, reminders and table leave out a void pack" with scenarios, test_tabs {
  play(() => {
    gym = gym_after_dispute()
    gym.trainer.send(voiding(gym))
    tab = gym.trainer.open_tab("/")
    expect figures(tab) == ["0", "0", "$0", "$0"]
      and tab.is_visible("Every pack is closed or void.")

    _ = gym.trainer.send(selling(gym.client_id, 5, 270))
    tab.reload()
    expect figures(tab) == ["1", "5", "$270", "$0"]
    expect tab.texts(css("tbody .stage")) == ["Active"]
      and not tab.is_visible("Needs your attention")
  })
}

test "a void pack holds up no prices, and goes on showing its own currency"
    with scenarios, test_tabs {
  play(() => {
    gym = open_newer_gym()
    gym.trainer.send(voiding(gym))
    gym.trainer.send(Server.prices.publish(Seen.of(1), usual_offers(), day("2027-02-04"), :eur))
    _ = gym.trainer.send(selling(gym.client_id, 5, 270, bought: "2027-02-09"))

    tab = gym.client.open_tab("/")
    expect figures(tab) == ["5 of 5", "€270"] and tab.is_visible("Bought Feb 9, 2027 for $480")
    tab.click("10-session pack")
    expect tab.is_visible("Bought Feb 9, 2027 for $480")
    expect figures(gym.trainer.open_tab("/")) == ["1", "5", "€270", "€0"]
  })
}
