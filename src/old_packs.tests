// A pack that was closed before payments were tracked may already have been paid.
import test_tabs { css }
import server/scenarios { wait }
import ./main { play_on }
import ./packs
import ./testing/accounts { signed_in }
import ./testing/actions { drawing, paying, selling }
import ./testing/gym { Gym, close_after }
import ./testing/screens { payout, reminders, totals }
import ./testing/sending { refusal }

// The last build before this saved these, in a scene that did what `closed_gym` does.
const log: [u8] = embed "old_data/state.0"
const spare_log: [u8] = embed "old_data/state.1"

fn play_with_old_pack(scene: fn(Gym)) {
  play_on([("data/state.0", log), ("data/state.1", spare_log)], () => {
    // Every scene numbers its requests alike, so the server has to forget that one's first.
    wait(240h)
    (tess, ann) = (signed_in("tess"), signed_in("ann"))
    pack = ann.send(Server.packs.list())[0]
    scene(Gym { trainer: tess, client: ann, client_id: pack.client_id, pack_id: pack.id })
  })
}

test "an old pack is marked and adds to no total, and a refund of zero is settled at once"
    with scenarios, test_tabs {
  play_with_old_pack(gym => {
    next = gym.with_pack(selling(gym.client_id, 10, 480, bought: "2027-02-10"))
    close_after(next, 9)

    expect totals(gym) == ["$0", "$0"] and reminders(gym).is_empty()
    expect gym.client.open_tab("/").texts(css(".closed-packs span"))
      == ["Settled", "$0 refund", "Closed before payments were tracked", "$300 refund"]
    for reader in [gym.trainer, gym.client] {
      tab = reader.open_tab("/packs/{gym.pack_id}")
      expect payout(tab) == "Closed before payments were tracked"
      expect tab.count(css("main button")) == 0
      tab.visit("/packs/{next.pack_id}")
      expect payout(tab) == "Settled | Refund | $0 | Still owed | $0"
    }
  })
}

test "an old pack takes no payment, and goes toward no purchase" with scenarios {
  play_with_old_pack(gym => {
    expect refusal(gym.trainer, paying(gym, 100))
      == "This pack was closed before payments were tracked, so it takes none."
    expect refusal(gym.trainer, drawing(gym, 100)) == "That's more than this client is owed."
  })
}
