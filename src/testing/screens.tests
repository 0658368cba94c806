// Reading and using the page.
import test_tabs { BrowserTab, css }
import ./gym { Gym }

// The large numbers: a pack's sessions and refund, or the trainer's totals.
pub fn figures(tab: BrowserTab) -> List<Text> { tab.texts(css(".standing dd")) }

pub fn punches(tab: BrowserTab) -> Text { tab.texts(css(".punch-card span")).join(" ") }

// What's owed, by the trainer's first page and by Ann's.
pub fn totals(gym: Gym) -> List<Text> {
  [figures(gym.trainer.open_tab("/"))[3]] + gym.client.open_tab("/").texts(css(".refunds .figure"))
}

pub fn reminders(gym: Gym) -> List<Text> { gym.trainer.open_tab("/").texts(css(".to-do p")) }

pub fn payout(tab: BrowserTab) -> Text {
  tab.texts(css(".payout :is(.settlement, dt, dd)")).join(" | ")
}

// What the trainer's first page, her view of the pack and the client's two screens say of the turn.
pub fn turns(gym: Gym) -> List<Text> {
  address = "/packs/{gym.pack_id}"
  tabs = [gym.trainer.open_tab(address), gym.client.open_tab(address), gym.client.open_tab("/")]
  gym.trainer.open_tab("/").texts(css(".to-do p:first-child"))
    + tabs.flat_map(tab => tab.texts(css(".turn")))
}

// The rows that a combobox lists.
pub fn offered(tab: BrowserTab) -> List<Text> { tab.texts(css("[role=option]")) }

// ## The move form

pub fn open_move_form(from: Gym) -> BrowserTab {
  tab = from.trainer.open_tab("/packs/{from.pack_id}")
  tab.click("Move Feb 28")
  tab
}

pub fn pick(tab: BrowserTab, number: Int) { tab.click(css("[role=option]:nth-of-type({number})")) }
