// Closing a pack makes its refund owed.
import test_tabs
import server/scenarios
import ./main { play }
import ./testing/actions { selling }
import ./testing/gym { closed_gym }
import ./testing/screens { figures, payout, reminders, totals }

test "both sides see what's owed on a closed pack, apart from an open one's refund"
    with scenarios, test_tabs {
  play(() => {
    gym = closed_gym()
    _ = gym.trainer.send(selling(gym.client_id, 5, 270))
    expect figures(gym.trainer.open_tab("/")) == ["1", "5", "$270", "$300"]
    expect totals(gym) == ["$300", "$300"] and reminders(gym) == ["Ann is owed $300."]
    for reader in [gym.trainer, gym.client] {
      expect payout(reader.open_tab("/packs/{gym.pack_id}"))
        == "Not settled | Refund | $300 | Still owed | $300"
    }
  })
}
