// A client who can't sign in can't object, so they aren't charged.
import test_tabs { css }
import server/scenarios { anonymous, wait }
import ./main { play }
import ./people
import ./testing/accounts { id_of, signed_in }
import ./testing/actions { closing, recording, selling }
import ./testing/gym { Gym, confirm_each, open_newer_gym, set_disabled, trainer_with_prices }
import ./testing/sending { race, refusal }

test "a disabled client isn't charged, and has 72 hours once they're enabled" with scenarios {
  play(() => {
    gym = open_newer_gym()
    gym.trainer.send(recording(gym))
    wait(1h)
    set_disabled(gym, true)
    wait(100h)
    reasons = [
      refusal(gym.trainer, selling(gym.client_id, 5, 270)),
      refusal(gym.trainer, recording(gym)),
      refusal(gym.trainer, closing(gym)),
    ]

    expect reasons == [
      "This client's account is disabled, so they couldn't see a purchase. Enable it first.",
      "This client's account is disabled, so they couldn't question a session. Enable it first.",
      "This client's account is disabled, so they can't check their sessions. Enable it first.",
    ]

    set_disabled(gym, false)
    wait(71h)
    expect refusal(gym.trainer, closing(gym)).starts_with("This pack can't be closed yet.")
    wait(1h)
    gym.trainer.send(closing(gym))
    expect gym.summary().refund == 420
  })
}

test "a disabled client's pack closes at once if they'd confirmed each session" with scenarios {
  play(() => {
    gym = open_newer_gym()
    gym.trainer.send(recording(gym))
    confirm_each(gym)
    set_disabled(gym, true)
    gym.trainer.send(closing(gym))
    expect gym.summary().stage is :closed and gym.summary().refund == 420
  })
}

test "someone who hasn't accepted their invitation is treated like any client" with scenarios {
  play(() => {
    tess = trainer_with_prices()
    tess.send(Server.people.invite("Bo", "bo@example.com"))
    gym = Gym(tess, anonymous(), id_of(tess, "bo"), 10, 480)
    tess.send(recording(gym))
    wait(71h)
    expect refusal(tess, closing(gym)).starts_with("This pack can't be closed yet.")
    wait(1h)
    tess.send(closing(gym))
  })
}

test "an Enable that races a Close never lets an old session through unchecked" with scenarios {
  play(() => {
    gym = open_newer_gym()
    gym.trainer.send(recording(gym))
    set_disabled(gym, true)
    wait(100h)
    enabling = Server.people.set_disabled(gym.client_id, false)
    expect race((gym.trainer, closing(gym)), (gym.trainer, enabling)) == [400, 200]
  })
}

test "the trainer is shown no end to a disabled client's wait, and then the new one"
    with scenarios, test_tabs {
  set_time_limit(5m)
  play(() => {
    gym = open_newer_gym()
    for _ in 0..10 { gym.trainer.send(recording(gym)) }
    wait(100h)
    (tab, home) = (gym.trainer.open_tab("/packs/{gym.pack_id}"), gym.trainer.open_tab("/"))
    expect tab.count(css(".wait")) == 0 and not tab.is_disabled("Close pack")

    set_disabled(gym, true)
    wait(5s)
    held = "10 sessions hold up closing until 72 hours after the client's account is enabled."
    expect tab.texts(css(".wait")) == ["{held} Ann can't check them while it's disabled."]
    expect tab.is_disabled("Close pack")
    expect home.texts(css(".to-do p")) == ["Ann has no sessions left.", held]

    set_disabled(gym, false)
    wait(5s)
    for page in [tab, signed_in("ann").open_tab("/")] {
      expect page.has_text(css(".wait"), "10 sessions hold up closing until Mar 8, 2027, 1:00 PM.")
    }

    wait(72h)
    gym.trainer.send(closing(gym))
    for is_disabled in [true, false] {
      set_disabled(gym, is_disabled)
      wait(5s)
      expect tab.is_visible("Closed") and tab.count(css(".wait")) == 0
    }
  })
}
