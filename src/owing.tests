// Closing a pack makes its refund owed.
import test_tabs { BrowserTab, css }
import server/scenarios
import ./main { play }
import ./packs { figures }
import ./sales { Gym, open_newer_gym, selling }
import ./sessions { confirm_each, recording }
import ./stopping { closing }

pub fn close_after(gym: Gym, sessions: Int) {
  for _ in 0..sessions { gym.trainer.send(recording(gym)) }
  confirm_each(gym)
  gym.trainer.send(closing(gym))
}

// Ann's 10-pack has been closed after three sessions, at 300.
pub fn closed_gym() -> Gym {
  gym = open_newer_gym()
  close_after(gym, 3)
  gym
}

// What's owed, by the trainer's first page and by Ann's.
pub fn totals(gym: Gym) -> List<Text> {
  [figures(gym.trainer.open_tab("/"))[3]] + gym.client.open_tab("/").texts(css(".refunds .figure"))
}

pub fn reminders(gym: Gym) -> List<Text> { gym.trainer.open_tab("/").texts(css(".to-do p")) }

pub fn payout(tab: BrowserTab) -> Text {
  tab.texts(css(".payout :is(.settlement, dt, dd)")).join(" | ")
}

test "both sides see what's owed on a closed pack, apart from an open one's refund"
    with scenarios, test_tabs {
  play(() => {
    gym = closed_gym()
    _ = gym.trainer.send(selling(gym.client_id, 5, 270))
    expect figures(gym.trainer.open_tab("/")) == ["1", "5", "$270", "$300"]
    expect totals(gym) == ["$300", "$300"] and reminders(gym) == ["Ann is owed $300."]
    for reader in [gym.trainer, gym.client] {
      expect payout(reader.open_tab("/packs/{gym.pack_id}"))
        == "Not settled | Refund | $300 | Still owed | $300"
    }
  })
}
