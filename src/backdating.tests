// New prices never reach a day on which a pack was bought.
import calls { Seen }
import test_tabs { css }
import server/scenarios { wait }
import ../share/money { Money }
import ../share/price_list { Offer }
import ../share/sample_prices { day, offer, usual_offers }
import ./main { play }
import ./packs
import ./prices
import ./sales
import ./testing/accounts { invited, signed_in }
import ./testing/actions { publishing, recording, selling }
import ./testing/gym { Gym, new_client, open_gym, open_newer_gym }
import ./testing/sending { Request, refusal }

fn dearer() -> List<Offer> { [offer(1, 200), offer(10, 480)] }

fn in_the_way(day: Str) -> Text {
  "These prices would be in force on {day}, 2027, when a pack was bought. They can start after that day."
}

test "two like packs from one day get the same refund" with scenarios {
  play(() => {
    ann = open_newer_gym()
    tess = ann.trainer
    for starts in ["2027-02-09", "2027-02-04"] {
      expect refusal(tess, publishing(tess, dearer(), starts)) == in_the_way("Feb 9")
    }

    for starts in ["2027-02-10", "2026-12-31"] { tess.send(publishing(tess, dearer(), starts)) }

    // Bo's pack is recorded at whatever prices the trainer is now shown for Ann's day.
    lists = tess.send(Server.prices.history()).lists
    offers = price_list.in_force(lists, day("2027-02-09"))?.offers else []
    for gym in [copy ann, new_client(tess, "Bo", 10, 480, "2027-02-09", offers)] {
      for _ in 0..2 { gym.trainer.send(recording(gym)) }
      expect gym.summary().refund == 360
    }
  })
}

test "prices can't be backdated past a purchase, and its currency stays" with scenarios {
  play(() => {
    tess = open_gym().trainer
    expect refusal(tess, publishing(tess, usual_offers(), "2027-01-31")) == in_the_way("Feb 1")
    in_euros = Server.prices.publish(Seen.of(1), usual_offers(), day("2027-03-01"), :eur)
    expect refusal(tess, in_euros) == "The currency can't change now that you've sold a pack."
  })
}

test "older prices can be added later, to bring in a pack that was bought under them"
    with scenarios {
  play(() => {
    Gym { trainer: tess, client: ann, client_id: ann_id, .. } = open_gym()
    older: List<Offer> = [offer(1, 50), offer(10, 400)]
    tess.send(publishing(tess, older, "2026-06-01"))
    id = tess.send(selling(ann_id, 10, 400, bought: "2026-12-31", offers: older))
    expect ann.send(Server.packs.detail(id)).prices.offers == older
    expect ann.send(Server.prices.current()).prices?.offers == usual_offers()
    _ = tess.send(selling(ann_id, 10, 480, bought: "2027-01-01"))
  })
}

test "once a pack has been sold today, new prices have to wait for tomorrow" with scenarios {
  play(() => {
    Gym { trainer: tess, client_id: ann_id, .. } = open_newer_gym()
    _ = tess.send(selling(ann_id, 5, 270, bought: "2027-03-01"))
    expect refusal(tess, publishing(tess, dearer(), "2027-03-01")) == in_the_way("Mar 1")
    wait(24h)
    tess.send(publishing(tess, dearer(), "2027-03-02"))
  })
}

test "the form names the last day that's in the way, after which the prices can start"
    with scenarios, test_tabs {
  play(() => {
    Gym { trainer: tess, client_id: ann_id, .. } = open_newer_gym()
    tess.send(publishing(tess, usual_offers(), "2027-02-25"))
    for bought in ["2027-02-20", "2027-02-25", "2027-02-15"] {
      _ = tess.send(selling(ann_id, 5, 270, bought))
    }

    tab = tess.open_tab("/prices/new")
    tab.type(css("input[type=date]"), "2027-02-05")
    tab.click("Publish prices")
    expect tab.is_visible(in_the_way("Feb 20"))
    tab.type(css("input[type=date]"), "2027-02-21")
    tab.click("Publish prices")
    expect tab.address() == "/prices"
  })
}

type Day = first | second | third | fourth
type Change = publish(Day) | sell(Day) | void_oldest

fn Day.text(self) -> Text { "2027-02-0{Int(self) + 1}" }

// A plain model of the calendar, which has each day's prices and the day that they started.
data Posted { starts: Int, offers: List<Offer> }

test "a list is refused just if it would change a day with a pack, so that day's packs all agree" (
  changes: [Change; 16],
) with scenarios {
  set_time_limit(5m)
  play(() => {
    (tess, (_, ann_id)) = (signed_in("tess"), invited("Ann"))
    var calendar = List.filled<Posted?>(4, none), sold = List<(Int, Text)>()
    for turn, change in changes {
      match change {
        :publish(start) => {
          posted = Posted { starts: Int(start), offers: [offer(1, Money.units(6_000 + turn))] }
          var after = copy calendar
          for i in posted.starts..4 {
            if (after[i]?.starts else 0) <= posted.starts { after[i] = posted }
          }

          is_accepted =
            Request { sender: tess, call: publishing(tess, posted.offers, start.text()) }.send()
          expect is_accepted == sold.all(((i, _)) => after[i] == calendar[i])
          if is_accepted { calendar = after }
        }
        :sell(bought) => if calendar[Int(bought)] is some(posted) {
          sold.push((Int(bought), tess.send(selling(ann_id, 1, 60, bought.text(), posted.offers))))
        }
        :void_oldest => if not sold.is_empty() {
          tess.send(
            Server.sales.void(Seen.of(tess.send(Server.packs.detail(sold.remove(0).1)).summary))
          )
        }
      }
    }

    for (i, id) in sold {
      expect tess.send(Server.packs.detail(id)).prices.offers == calendar[i]?.offers
    }
  })
}
