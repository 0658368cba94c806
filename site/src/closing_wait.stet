// How long a pack has to stay open, so that its client can check its sessions.
import locale
import ../../src/packs { Summary }
import ./formats { session_count }

pub data Wait { sessions: Int, ends: Moment }

// This goes by the reader's clock, so that the server needn't keep sending every pack again.
pub helper closing_wait(pack: Summary) {
  var now = Clock.now()
  live ends = pack.wait_ends.filter(end => end > @now)
  pub live wait: Wait? = @ends.max().map(last => Wait { sessions: @ends.size, ends: last })

  // A timer stands still while a laptop sleeps, so this looks at least once a minute.
  task follow_clock {
    restart on pack.wait_ends

    loop {
      @now = Clock.now()
      next = @ends.min() else return
      await sleep(min(next - @now, 1m))
    }
  }
}

pub fn Wait.describe(self) -> Text {
  verb = if @sessions == 1 { "holds" } else { "hold" }
  "{session_count(@sessions)} {verb} up closing until {locale.date_time(@ends)}."
}

pub view WaitNotice(pack: Summary) {
  live closing = closing_wait(pack)

  wait = @closing.wait else return
  them = if wait.sessions == 1 { "it" } else { "them" }

  <p class="alert wait">
    "{wait.describe()} "
    match pack.side {
      :client => "That gives you time to question {them}, and ends sooner if you confirm {them}."
      :trainer => "That ends sooner if {pack.client} confirms {them}."
    }
  </p>
}
