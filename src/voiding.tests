// A pack that was recorded by mistake stays on record.
import server/scenarios { checkpoint, wait }
import ./main { play }
import ./pack_mail { mail_to }
import ./sales { Gym, deleting, open_newer_gym }
import ./steps { Step }
import ./packs
import ./sessions

// Ann has questioned her only session and asked to stop, and Tess has removed the session.
fn gym_after_dispute() -> Gym {
  gym = open_newer_gym()
  for step in [Step.record, :question, :ask_to_stop, :remove] { expect step.is_accepted(gym) }
  wait(1m)
  gym
}

test "a client keeps what they paid and said, and is mailed, when their pack is taken back"
    with scenarios {
  play(() => {
    (gym, since) = (gym_after_dispute(), checkpoint())
    gym.tess.send(deleting(gym))
    wait(1m)
    expect gym.ann.send(Server.packs.list()).map(it => it.paid) == [480]
    expect gym.ann.send(Server.sessions.list(gym.pack_id))[0].messages[0].text == "I was away."
    expect mail_to("ann", since).size == 1
  })
}
