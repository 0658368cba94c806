// Packs as they're saved, for the tests that need no server.
import ../../share/money { Currency, Money, Portion }
import ../../share/sample_prices { day, usual_prices }
import ../entry { Entry, Status }
import ../pack { Pack, Purchase, Voiding }
import ../payout { Payment, Payout }

// A 5-pack that was bought for 270, with a session in each of these states. They were recorded at
// the epoch.
pub fn five_pack(statuses: [Status]) -> Pack {
  Pack {
    purchase: Purchase { day: day("2027-02-01"), size: 5, paid: 270, prices: usual_prices() },
    sessions: statuses.map(status => Entry {
      day: day("2027-02-02"),
      note: "",
      status,
      recorded_at: Moment.epoch(),
    }),
  }
}

pub fn closed(pack: Pack, refund: Money, is_tracked: Bool = true) -> Pack {
  Pack { ..pack, payout: Payout { at: Moment.epoch(), refund, is_tracked } }
}

pub fn voided(pack: Pack, at: Moment = Moment.epoch(), currency: Currency = :usd) -> Pack {
  Pack { ..pack, voiding: Voiding { at, currency } }
}

// A pack that was closed at 210, with a payment of 100 in each of these states.
pub fn repaid(statuses: [Status], amount: Portion = 100, note: Str = "") -> Pack {
  payments = statuses.map(status => Payment {
    amount,
    entry: Entry { day: day("2027-02-03"), note, status },
  })

  Pack {
    ..five_pack([:confirmed]),
    payout: Payout { at: Moment.epoch(), refund: 210, is_tracked: true, payments },
  }
}
