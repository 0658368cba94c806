import calls { Seen }
import server/access_test { Customer }
import server/request_search
import server/scenarios { Reply, TestClient, anonymous }
import server/two_worlds
import ../share/sample_prices { usual_offers }
import ./main { play }
import ./packs
import ./payments
import ./people
import ./sales
import ./sessions
import ./shown_entry { ShownEntry }
import ./testing/accounts { id_of, invited, joined, signed_in }
import ./testing/actions { closing, drawing, moving, paying, publishing, recording, selling }
import ./testing/gym {
  Gym, close_after, closed_gym, last_payment, new_client, newest, open_gym, trainer_with_prices,
}

// This fails if a client can see or change what's another's, or use what's only for trainers. It
// finds each export by itself. A client only tries a trainer's routes on their own pack here, so
// sessions.tests has them try someone else's.
test "each route keeps users apart" with scenarios {
  set_time_limit(5m)
  access_test.run(play_with_prices, set_up_users, [
    :shared("/_calls/account/join"),
    :shared("/_calls/reset/*"),
    :shared("/_calls/prices/current"),
    :untested("/_calls/moves/*"),  // The next two tests have these three.
    :untested("/_calls/payments/*"),
    :untested("/_calls/transfers/*"),
  ])
}

// A payment needs a pack that's closed early on, and the test above can only try the last closing.
test "each route keeps users apart once they're owed a refund" with scenarios {
  set_time_limit(5m)
  access_test.run(play_with_prices, set_up_refunds, [
    :shared("/_calls/prices/current"),
    :untested("/_calls/account/*"),
    :untested("/_calls/moves/*"),
    :untested("/_calls/people/*"),
    :untested("/_calls/prices/publish"),
    :untested("/_calls/reset/*"),
    :untested("/_calls/sessions/*"),
    :untested("/_calls/stopping/*"),
  ])
}

// A move only works once too, so it has a set-up in which it comes last.
test "each route keeps users apart once a session has been moved" with scenarios {
  set_time_limit(5m)
  access_test.run(play_with_prices, set_up_move, [
    :untested("/_calls/account/*"),
    :untested("/_calls/payments/*"),
    :untested("/_calls/people/*"),
    :untested("/_calls/prices/*"),
    :untested("/_calls/reset/*"),
    :untested("/_calls/sales/*"),
    :untested("/_calls/sessions/*"),
    :untested("/_calls/stopping/*"),
    :untested("/_calls/transfers/*"),
  ])
}

// The tests above let a `:shared` route send anything. This one plays a scene twice, changing only
// a secret, and fails if any route then sends an outsider something different.
test "only a trainer can tell what a client's email address is" with scenarios {
  set_time_limit(5m)
  two_worlds.run(play, worlds => {
    (tess, (bo, _)) = (signed_in("tess"), invited("bo"))
    _ = worlds.secretly_either(
      owner: tess,
      outsiders: [bo, anonymous()],
      () => tess.post_call(Server.people.invite("Ann", "ann@example.com")),
      () => tess.post_call(Server.people.invite("Ann", "amy@example.com")),
    )
  })
}

test "nothing that Bo reads or does tells him about Ann's pack" with scenarios {
  set_time_limit(5m)
  two_worlds.run(play, worlds => {
    gym = open_gym()
    bo = new_client(gym.trainer, "Bo").client
    _ = worlds.secretly(owner: gym.client, outsiders: [bo, anonymous()], () => {
      _ = gym.trainer.send(selling(gym.client_id, 20, 777))
      gym.trainer.send(recording(gym, note: "Knee rehab"))
      gym.client.post_call(Server.sessions.question(newest(gym), "I was in hospital."))
    })
  })
}

test "nothing that Bo reads or does tells him about Ann's payments" with scenarios {
  set_time_limit(5m)
  two_worlds.run(play, worlds => {
    gym = closed_gym()
    his = new_client(gym.trainer, "Bo")
    close_after(his, 0)
    gym.trainer.send(paying(his, 20))
    _ = worlds.secretly(owner: gym.client, outsiders: [his.client, anonymous()], () => {
      gym.trainer.send(paying(gym, 123, note: "By cheque"))
      _ = gym.trainer.send(drawing(gym, 77))
      gym.client.post_call(Server.payments.question(last_payment(gym), "It bounced."))
    })
  })
}

test "a session that's moved to or from Bo's pack doesn't tell him whose the other is"
    with scenarios {
  set_time_limit(5m)
  two_worlds.run(play, worlds => {
    gym = open_gym()
    his = new_client(gym.trainer, "Bo")
    cys = new_client(gym.trainer, "Cy", 20, 777, bought: "2027-02-02")
    for pack in [gym, cys] { gym.trainer.send(recording(pack)) }
    _ = worlds.secretly_either(
      owner: gym.trainer,
      outsiders: [his.client, anonymous()],
      () => there_and_back(gym, his),
      () => there_and_back(cys, his),
    )
  })
}

fn there_and_back(from: Gym, to: Gym) -> Reply {
  from.trainer.send(moving(from, to))
  from.trainer.post_call(moving(to, from))
}

test "no request breaks a rule or crashes" (seed: request_search.Seed) with scenarios {
  set_time_limit(5m)
  request_search.run(play_with_prices, seed, set_up_transfer)
}

const only_for_trainers: List<Text> = [
  "/_calls/moves/move",
  "/_calls/packs/of_client",
  "/_calls/payments/answer",
  "/_calls/payments/record",
  "/_calls/payments/remove",
  "/_calls/people/*",
  "/_calls/prices/history",
  "/_calls/prices/publish",
  "/_calls/sales/*",
  "/_calls/sessions/answer",
  "/_calls/sessions/record",
  "/_calls/sessions/remove",
  "/_calls/stopping/close",
]

// This is called for each of two users, on one server. If the test can't make an export work, it
// prints a line to add here, and a release waits for that.
fn set_up_users(name: Str) -> Customer {
  (user, signed_out, tess) = (joined(name), joined("old-{name}"), signed_in("tess"))
  expect signed_out.post("/_calls/sign_out", "").status() == 204
  ((helper, _), (leaver, leaver_id)) =
    (invited("helper-{name}", :trainer), invited("left-{name}", :trainer))
  mistake = tess.send(Server.packs.detail(tess.send(selling(id_of(tess, name), 1, 60)))).summary
  (disputed, finished) = (with_question(tess, user, name), with_question(tess, user, name))

  // Each of these works only once, so it goes last. If you change the set-up, check that the test
  // doesn't then list a route as "not tested".
  tess.send(Server.sessions.answer(as_tess_sees(disputed), "{name} was there."))
  tess.send(Server.sessions.remove(as_tess_sees(finished)))
  tess.send(closing(finished))
  tess.send(Server.sales.void(Seen.of(mistake)))
  tess.send(publishing(tess, usual_offers(), "2027-03-01"))

  Customer {
    people: [user],
    staff: [copy tess, helper],  // They may see every client's data.
    staff_only: only_for_trainers,
    refused: [(signed_out, "/_calls/account/me")],
    leavers: [(leaver, tess.new_call(Server.people.set_disabled(leaver_id, true)))],
  }
}

fn set_up_refunds(name: Str) -> Customer {
  (customer, tess) = (set_up_users(name), signed_in("tess"))
  user = customer.people[0]
  gym = Gym(tess, user, id_of(tess, name))
  tess.send(closing(gym))
  for _ in 0..2 {
    tess.send(paying(gym, 10, note: "A cheque for {name}"))
    user.send(Server.payments.confirm(last_payment(gym)))
    user.send(Server.payments.question(last_payment(gym), "It never reached {name}."))
  }

  payments = tess.send(Server.payments.list(gym.pack_id))
  tess.send(Server.payments.answer(Seen.of(payments[0]), "{name} signed for it."))
  tess.send(Server.payments.remove(Seen.of(payments[1])))
  customer
}

fn set_up_move(name: Str) -> Customer {
  (user, tess) = (joined(name), signed_in("tess"))
  send_move(tess, user, name)
  Customer { people: [user], staff: [tess], staff_only: only_for_trainers }
}

fn send_move(tess: TestClient, client: TestClient, name: Str) {
  (wrong, right) = (with_question(tess, client, name), with_question(tess, client, name))
  tess.send(moving(wrong, right))
}

// This isn't part of `set_up_refunds`, since the test could then make no payment of its own.
fn set_up_transfer(name: Str) -> Customer {
  (customer, tess) = (set_up_refunds(name), signed_in("tess"))
  gym = Gym { trainer: tess, client: customer.people[0], client_id: id_of(tess, name), pack_id: "" }
  _ = tess.send(drawing(gym, 300))
  send_move(tess, gym.client, name)
  customer
}

// Sells a client a pack, and has them question its first session.
fn with_question(tess: TestClient, client: TestClient, name: Str) -> Gym {
  gym = Gym(tess, client, id_of(tess, name))
  tess.send(recording(gym, note: "Squats with {name}"))
  client.send(Server.sessions.confirm(newest(gym)))
  client.send(Server.sessions.question(newest(gym), "{name} was away."))
  gym
}

fn as_tess_sees(gym: Gym) -> Seen<ShownEntry> {
  Seen.of(gym.trainer.send(Server.sessions.list(gym.pack_id))[0])
}

fn play_with_prices(scene: fn()) {
  play(() => {
    _ = trainer_with_prices()
    scene()
  })
}
