// New prices never reach a day on which a pack was bought.
import server/scenarios
import ../share/price_list { Offer, offer }
import ./main { play }
import ./people { invited }
import ./prices { publishing }
import ./sales { Gym, open_newer_gym, selling }
import ./sessions { recording }

fn dearer() -> List<Offer> { [offer(1, 200), offer(10, 480)] }

// Records Bo's 10-pack, at whatever prices the trainer is shown for Ann's day.
fn with_bo(gym: Gym) -> Gym {
  (bo, bo_id) = invited("Bo")
  lists = gym.tess.send(Server.prices.history()).lists
  offers = price_list.in_force(lists, price_list.day("2027-02-09"))?.offers else []
  pack_id = gym.tess.send(selling(bo_id, 10, 480, bought: "2027-02-09", offers: offers))
  Gym { tess: gym.tess, ann: bo, ann_id: bo_id, pack_id }
}

test "two like packs from one day get the same refund" with scenarios {
  play(() => {
    ann = open_newer_gym()
    _ = ann.tess.post_call(publishing(ann.tess, dearer(), "2027-02-09"))
    for gym in [copy ann, with_bo(ann)] {
      for _ in 0..2 { gym.tess.send(recording(gym)) }
      expect gym.summary().refund == 360
    }
  })
}
