// Compares the server with a trainer who keeps each session on a card, and shifts it between packs.
import calls { Seen }
import server/scenarios { kill, start }
import ../share/sample_prices { day }
import ./main { play }
import ./moves { End }
import ./sessions
import ./testing/actions { moving_one, recording, selling }
import ./testing/gym { Gym, listed, new_client, open_newer_gym }
import ./testing/sending { Request }

type Deed = record | move | move_again | remove | question | restart

// `pack` and `card` choose among those that there are.
data Turn { deed: Deed, pack: u8, card: u8 }

data Tray { gym: Gym, size: Int, bought: Text }

// `path` has each tray that it has been in. Its note is its number.
data Card { day: Text, path: List<Int>, is_torn_up: Bool = false }

fn Card.tray(self) -> Int { @path[@path.size - 1] }

type Desk { trays: List<Tray>, cards: List<Card> = [], old_moves: List<Request> = [] }

fn Desk.takes(self, at: Int, date: Str) -> Bool {
  held = @cards.count(it => not it.is_torn_up and it.tray() == at)
  held < @trays[at].size and day(date) >= day(@trays[at].bought)
}

fn Desk.play(edit self, turn: Turn) {
  at = Int(turn.pack) % @trays.size
  to = copy @trays[at].gym
  if turn.deed is :restart {
    kill()
    return start([])
  }

  if turn.deed is :record or @cards.is_empty() {
    date = ["2027-02-05", "2027-02-20"][Int(turn.card) % 2]
    request = Request { sender: to.trainer, call: recording(to, date, "{@cards.size}") }
    expect request.send() == @takes(at, date)
    if @takes(at, date) { @cards.push(Card { day: date, path: [at] }) }
    return
  }

  number = Int(turn.card) % @cards.size
  card = copy @cards[number]
  from = copy @trays[card.tray()].gym
  session = listed(from).first_where(it => Str(it.note) == "{number}") else panic("it isn't listed")
  match turn.deed {
    :remove => {
      _ = from.trainer.post_call(Server.sessions.remove(Seen.of(session)))
      @cards[number].is_torn_up = true
    }
    :question => _ = from.client.post_call(Server.sessions.question(Seen.of(session), none))
    :move_again => for request in @old_moves { expect not request.send() }
    else => {
      request = Request { sender: to.trainer, call: moving_one(session, to) }
      fits = not card.is_torn_up and at != card.tray() and @takes(at, card.day)
      expect request.send() == fits
      if fits {
        @cards[number].path.push(at)
        @old_moves.push(request)
      }
    }
  }
}

fn id_at(end: End?) -> Text? {
  if end is some(:visible(other)) { other.id } else { none }
}

// Each stop on a card's path has one session, which names the stops on either side.
fn Desk.check(self) {
  var expected = List<(Text, Text, Bool, Text, Text)>(), shown = copy expected
  for number, card in @cards {
    ids = [""] + card.path.map(at => @trays[at].gym.pack_id) + [""]
    for i in 1..=card.path.size {
      counts = i == card.path.size and not card.is_torn_up
      expected.push(("{number} on {card.day}", ids[i], counts, ids[i - 1], ids[i + 1]))
    }
  }

  for tray in @trays {
    trails = tray.gym.trainer.send(Server.moves.trails(tray.gym.pack_id))
    for it in listed(tray.gym) {
      (from, to) = (id_at(trails[it.position].from), id_at(trails[it.position].to))
      shown.push(
        ("{it.note} on {it.day}", it.pack_id, it.status != :removed, from else "", to else "")
      )
    }
  }

  expect shown.sorted() == expected.sorted()
}

test "however sessions are moved, each counts once and can be followed" (turns: [Turn; 30])
    with scenarios {
  set_time_limit(5m)
  play(() => {
    gym = open_newer_gym()
    var desk = Desk {
      trays: [
        Tray { gym, size: 10, bought: "2027-02-09" },
        Tray { gym: gym.with_pack(selling(gym.client_id, 1, 60)), size: 1, bought: "2027-02-01" },
        Tray { gym: new_client(gym.trainer, "Bo"), size: 5, bought: "2027-02-01" },
      ],
    }

    for turn in turns {
      desk.play(turn)
      desk.check()
    }
  })
}
