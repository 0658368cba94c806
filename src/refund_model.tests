// Compares the server with the books that a trainer might keep on paper, in whole dollars.
import server/scenarios { kill, start }
import ../share/money { Money }
import ./main { play }
import ./packs
import ./payments
import ./roles { Role }
import ./testing/actions { drawing, paying, voiding }
import ./testing/gym { Gym, close_after, last_payment, open_newer_gym }
import ./testing/sending { Request }

type Deed = sell | close | void | pay | confirm | question | answer | remove | restart

// `pick` chooses among the packs that the deed suits.
data Turn { deed: Deed, pick: u8, size: u8 }

type Paid = counted | awaiting(Role) | struck
data PaperPayment { dollars: Int, state: Paid = :counted }

data PaperPack {
  gym: Gym,
  refund: Int? = none,
  is_void: Bool = false,
  payments: List<PaperPayment> = [],
  draws: List<(Int, Int)> = [],  // a pack's position, and the dollars that came from it
}

type Books { packs: List<PaperPack>, closed_order: List<Int> = [] }

fn Books.owed(self, at: Int) -> Int {
  paid = @packs[at].payments.filter(it => it.state != :struck).sum(it => it.dollars)
  transferred = @packs
    .filter(it => not it.is_void)
    .sum(pack => { pack.draws.filter(it => it.0 == at).sum(it => it.1) })

  (@packs[at].refund else 0) - paid - transferred
}

fn PaperPack.suits(self, deed: Deed) -> Bool {
  match deed {
    :sell | :restart => true
    :close | :void => @refund is none and not @is_void
    :pay => @refund is not none
    :confirm | :question | :remove => @payments.last() is some(last) and last.state != :struck
    :answer => @payments.last()?.state is some(:awaiting(_))
  }
}

fn dollars(count: Int) -> Money { Money.units(count * 100) }

fn Books.sell(edit self, wanted: Int) {
  gym = copy @packs[0].gym
  var draws = List<(Int, Int)>(), left = wanted
  for at in @closed_order {
    draws.push((at, min(left, @owed(at))))
    left -= min(left, @owed(at))
  }

  call = drawing(gym, dollars(wanted))
  pack_id = gym.trainer.send(call) catch _ {
    expect left > 0 or wanted > 480
    return
  }

  expect left == 0 and wanted <= 480
  expect wanted == 0 or gym.trainer.post_call(call).status() != 200
  @packs.push(PaperPack { gym: Gym { ..gym, pack_id }, draws })
}

fn Books.play(edit self, turn: Turn) {
  var suited = List<Int>()
  for at, pack in @packs {
    if pack.suits(turn.deed) { suited.push(at) }
  }

  if suited.is_empty() { return }
  at = suited[Int(turn.pick) % suited.size]
  gym = copy @packs[at].gym
  amount = [0, 30, 100, 120, 300, 480, 481][Int(turn.size) % 7]
  match turn.deed {
    :sell => @sell(amount)
    :close => {
      sessions = Int(turn.size) % 4
      close_after(gym, sessions)
      @packs[at].refund = 480 - 60 * sessions
      @closed_order.push(at)
    }
    :void => {
      gym.trainer.send(voiding(gym))
      @packs[at].is_void = true
    }
    :pay => {
      payment = PaperPayment { dollars: max(amount, 1) }
      request = Request { sender: gym.trainer, call: paying(gym, dollars(payment.dollars)) }
      fits = payment.dollars <= @owed(at)
      expect request.send() == fits and not request.send()
      if fits { @packs[at].payments.push(payment) }
    }
    :confirm | :question | :answer | :remove => {
      seen = last_payment(gym)
      (sender, call, state) = match turn.deed {
        :confirm => (gym.client, Server.payments.confirm(seen), Paid.counted)
        :question => (gym.client, Server.payments.question(seen, none), Paid.awaiting(:trainer))
        :answer => (gym.trainer, Server.payments.answer(seen, "It's sent."), Paid.awaiting(:client))
        else => (gym.trainer, Server.payments.remove(seen), Paid.struck)
      }

      sender.send(call)
      @packs[at].payments[@packs[at].payments.size - 1].state = state
    }
    :restart => {
      kill()
      start([])
    }
  }
}

fn Books.check(self) {
  listed = @packs[0].gym.client.send(Server.packs.list())
  expect listed.size == @packs.size
  for at, pack in @packs {
    shown = listed.first_where(it => it.id == pack.gym.pack_id) else panic("it isn't listed")
    turn = [Role.trainer, Role.client].first_where(side => {
      pack.payments.any(it => it.state == :awaiting(side))
    })

    expect shown.owed == dollars(@owed(at)) and @owed(at) >= 0 and shown.turn == turn
    expect (shown.settlement == :settled)
      == (pack.refund is not none and @owed(at) == 0 and turn is none)
  }
}

test "what's owed, what's settled and whose turn it is agree with paper books" (turns: [Turn; 30])
    with scenarios {
  set_time_limit(5m)
  play(() => {
    var books = Books { packs: [PaperPack { gym: open_newer_gym() }] }
    for turn in turns {
      books.play(turn)
      books.check()
    }
  })
}
