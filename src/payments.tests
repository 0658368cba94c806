import calls { ExportCall }
import test_tabs
import server/scenarios { checkpoint, wait }
import ../share/price_list { day }
import ./disabling { set_disabled }
import ./main { play, refusal }
import ./owing { closed_gym, reminders, totals }
import ./pack_mail { mail_to }
import ./sales { Gym, open_newer_gym, voiding }
import ./sessions { recording }
import ./stopping { closing }

pub fn paying(
  gym: Gym,
  amount: Portion,
  date: Str = "2027-03-01",
  note: Note = "",
) -> ExportCall<()> {
  Server.payments.record(gym.pack_id, Seen.of(gym.summary().movements), amount, day(date), note)
}

test "a refund is paid in parts, and no more than that" with scenarios, test_tabs {
  play(() => {
    gym = closed_gym()
    wait(1m)
    since = checkpoint()
    gym.tess.send(paying(gym, 100))
    expect totals(gym) == ["$200", "$200"] and reminders(gym) == ["Ann is owed $200."]
    expect refusal(gym.tess, paying(gym, 200.01)) == "That's more than is still owed."
    expect refusal(gym.tess, paying(gym, 1, "2027-02-08")) == "That's before the pack was bought."
    expect refusal(gym.tess, paying(gym, 1, "2027-03-08")) == "That day hasn't come yet."

    gym.tess.send(paying(gym, 200, "2027-02-27"))
    expect gym.summary().settlement == :settled and gym.summary().refund == 300
    expect totals(gym) == ["$0", "$0"] and reminders(gym).is_empty()
    wait(1m)
    mail = "You have a refund payment to confirm.\n\nhttps://app.example/packs/{gym.pack_id}"
    expect mail_to("ann", since) == [mail, mail] and mail_to("tess", since).is_empty()
  })
}

test "a pack that's open or void takes no payment" with scenarios {
  play(() => {
    gym = open_newer_gym()
    expect refusal(gym.tess, paying(gym, 1)) == "This pack is still open, so no refund is owed yet."
    gym.tess.send(voiding(gym))
    expect refusal(gym.tess, paying(gym, 1)) == "This pack is void, so it has no refund."
  })
}

test "a payment isn't recorded twice from two screens" with scenarios {
  play(() => {
    gym = closed_gym()
    from_laptop = paying(gym, 100)
    gym.tess.send(paying(gym, 100))
    expect refusal(gym.tess, from_laptop) == "What's owed has just changed. Check it and try again."
    expect gym.summary().owed == 200
  })
}

test "a payment is recorded once, even if the server crashes or its disk fails" with scenarios {
  play(() => {
    gym = closed_gym()
    (same_sender, call) = (gym.tess.with_header("idempotency-key", "first"), paying(gym, 40))
    _ = simulate(() => same_sender.post_call(call))
    same_sender.send(call)
    expect gym.summary().owed == 260
  })
}

test "a session that was never confirmed holds up no payment, even to a disabled client"
    with scenarios {
  play(() => {
    gym = open_newer_gym()
    gym.tess.send(recording(gym))
    wait(72h)
    gym.tess.send(closing(gym))
    for is_disabled in [true, false] {
      set_disabled(gym, is_disabled)
      gym.tess.send(paying(gym, 100))
    }

    expect gym.summary().owed == 220
  })
}
