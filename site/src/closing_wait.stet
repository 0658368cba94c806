// How long a pack has to stay open, so that its client can check its sessions.
import locale
import ../../share/checking { hours_to_check }
import ../../src/packs { Summary }
import ../../src/people
import ./formats { session_count }

// There's no end while the client's account is disabled.
pub data Wait { sessions: Int, ends: Moment? }

// This goes by the reader's clock, so that the server needn't keep sending every pack again.
helper running_hours(pack: Summary) {
  var now = Clock.now()
  live ends = pack.wait_ends.filter(end => end > @now)

  pub live wait: Wait? = @ends.max().map(last => Wait { sessions: @ends.size, ends: last })

  // A timer stands still while a laptop sleeps, so this looks at least once a minute.
  task follow_clock {
    restart on pack.wait_ends

    loop {
      @now = Clock.now()
      next = @ends.min() else return
      await sleep(min(next - @now, 1m))
    }
  }
}

// Only a trainer can ask who is disabled, so a client's page doesn't use this.
pub helper hours_for_trainer(pack: Summary) {
  live disabled_ids = Server.people.disabled_ids()
  live hours = running_hours(pack)

  pub live wait: Wait? = if pack.unconfirmed > 0 and @disabled_ids?.has(pack.client_id) == true {
    Wait { sessions: pack.unconfirmed, ends: none }
  } else {
    @hours.wait
  }
}

pub fn Wait.describe(self) -> Text {
  held = "{session_count(@sessions)} {if @sessions == 1 { "holds" } else { "hold" }} up closing"
  ends =
    @ends else return "{held} until {hours_to_check} hours after the client's account is enabled."
  "{held} until {locale.date_time(ends)}."
}

fn Wait.pronoun(self) -> Text {
  if @sessions == 1 { "it" } else { "them" }
}

pub view WaitNotice(pack: Summary) {
  match pack.side {
    :client => <ClientNotice pack={pack}/>
    :trainer => <TrainerNotice pack={pack}/>
  }
}

view ClientNotice(pack: Summary) {
  live hours = running_hours(pack)

  wait = @hours.wait else return
  them = wait.pronoun()

  <p class="alert wait">
    "{wait.describe()} "
    "That gives you time to question {them}, and ends sooner if you confirm {them}."
  </p>
}

view TrainerNotice(pack: Summary) {
  live hours = hours_for_trainer(pack)

  wait = @hours.wait else return

  <p class="alert wait">
    "{wait.describe()} "
    if wait.ends is none {
      "{pack.client} can't check {wait.pronoun()} while it's disabled."
    } else {
      "That ends sooner if {pack.client} confirms {wait.pronoun()}."
    }
  </p>
}
