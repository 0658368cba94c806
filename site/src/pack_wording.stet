// The phrases that several screens use about a pack.
import locale
import time
import ../../src/packs { Summary }
import ./formats { cash }

pub fn title_of(pack: Summary) -> Text { title_for(pack.size) }

fn title_for(size: Int) -> Text {
  if size == 1 { "Single session" } else { "{size}-session pack" }
}

// How a link from another pack names one.
pub fn dated_title(size: Int, bought: time.Date) -> Text {
  "{title_for(size)} of {locale.date(bought)}"
}

pub fn purchase_line(pack: Summary) -> Text {
  "Bought {locale.date(pack.bought)} for {cash(pack.paid, pack.currency)}"
}

// Who should speak next about a pack's open questions.
pub fn turn_line(pack: Summary) -> Text {
  turn = pack.turn else return ""
  if turn == pack.side { return "It's your turn." }
  if turn is :client { "It's {pack.client}'s turn." } else { "It's your trainer's turn." }
}
