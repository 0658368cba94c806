// A client who can't sign in can't object, so they aren't charged.
import server/scenarios { wait }
import ./main { play, refusal }
import ./people
import ./sales { Gym, open_newer_gym, selling }
import ./sessions { recording }
import ./stopping { closing }

pub fn set_disabled(gym: Gym, is_disabled: Bool) {
  gym.tess.send(Server.people.set_disabled(gym.ann_id, is_disabled))
}

test "a disabled client isn't charged, and has 72 hours once they're enabled" with scenarios {
  play(() => {
    gym = open_newer_gym()
    gym.tess.send(recording(gym))
    wait(1h)
    set_disabled(gym, true)
    wait(100h)
    reasons = [
      refusal(gym.tess, selling(gym.ann_id, 5, 270)),
      refusal(gym.tess, recording(gym)),
      refusal(gym.tess, closing(gym)),
    ]

    expect reasons == [
      "This client's account is disabled, so they couldn't see a purchase. Enable it first.",
      "This client's account is disabled, so they couldn't question a session. Enable it first.",
      "This client's account is disabled, so they can't check their sessions. Enable it first.",
    ]

    set_disabled(gym, false)
    wait(71h)
    expect refusal(gym.tess, closing(gym)).starts_with("This pack can't be closed yet.")
    wait(1h)
    gym.tess.send(closing(gym))
    expect gym.summary().refund == 420
  })
}
