// Packs as they're saved, for the tests that need no server.
import ../../share/sample_prices { day, usual_prices }
import ../entry { Entry, Status }
import ../pack { Pack, Purchase }

// A 5-pack that was bought for 270, with a session in each of these states. They were recorded at
// the epoch.
pub fn five_pack(statuses: [Status]) -> Pack {
  Pack {
    purchase: Purchase { day: day("2027-02-01"), size: 5, paid: 270, prices: usual_prices() },
    sessions: statuses.map(status => Entry {
      day: day("2027-02-02"),
      note: "",
      status,
      recorded_at: Moment.epoch(),
    }),
  }
}
