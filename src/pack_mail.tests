import server/scenarios { checkpoint, wait }
import ./main { play }
import ./sessions
import ./testing/accounts { invited }
import ./testing/actions { closing, paying, requesting_stop }
import ./testing/gym { closed_gym, newest, open_gym, set_disabled, train }
import ./testing/sending { mail_to }
import ./testing/steps { Step }

test "each side is mailed what the other does, and nobody else is" with scenarios {
  play(() => {
    (gym, _) = (open_gym(), invited("Bo"))
    since = checkpoint()
    train(gym, 1)
    gym.client.send(Server.sessions.question(newest(gym), "I was away."))
    expect gym.trainer.send(closing(gym)) fails _
    gym.trainer.send(Server.sessions.answer(newest(gym), "You weren't."))
    gym.client.send(Server.sessions.confirm(newest(gym)))
    for _ in 0..2 { gym.client.send(requesting_stop(gym, true)) }

    gym.trainer.send(closing(gym))
    wait(1m)

    link = ".\n\nhttps://app.example/packs/{gym.pack_id}"
    expect mail_to("ann", since) == [
      "You have a session to confirm{link}",
      "Your pack has been closed{link}",
      "Your trainer has answered your question{link}",
    ]
    expect mail_to("tess", since)
      == ["A client has a question about a session{link}", "A client has asked to stop{link}"]
    expect mail_to("bo", since).is_empty()
  })
}

test "a disabled client isn't mailed, then or later" with scenarios {
  play(() => {
    gym = closed_gym()
    wait(1m)
    set_disabled(gym, true)
    since = checkpoint()
    gym.trainer.send(paying(gym, 100))
    wait(1m)
    set_disabled(gym, false)
    wait(48h)
    expect mail_to("ann", since).is_empty()

    gym.trainer.send(paying(gym, 100))
    wait(1m)
    expect mail_to("ann", since).size == 1
  })
}

test "a client who keeps changing their mind can't flood the trainer" with scenarios {
  play(() => {
    (gym, since) = (open_gym(), checkpoint())
    for _ in 0..30 {
      gym.client.send(requesting_stop(gym, true))
      gym.client.send(requesting_stop(gym, false))
    }

    wait(1m)
    expect mail_to("tess", since).size == 10
  })
}

test "whatever a client repeats, the trainer gets its first ten mails each day" (steps: [Step; 4])
    with scenarios {
  set_time_limit(5m)
  play(() => {
    gym = open_gym()
    train(gym, 1)
    var is_stopping = false
    for _ in 0..2 {
      since = checkpoint()
      var questions = 0, stops = 0
      for turn in 0..12 * steps.size {
        step = steps[turn % steps.size]
        if not step.is_accepted(gym) { continue }
        if step is :question { questions += 1 }
        if step is :ask_to_stop and not is_stopping { stops += 1 }
        if step is :ask_to_stop | :keep_training { is_stopping = step is :ask_to_stop }
      }

      wait(24h)
      mails = mail_to("tess", since)
      expect mails.count(it => it.contains("a question")) == min(questions, 10)
      expect mails.count(it => not it.contains("a question")) == min(stops, 10)
    }
  })
}
