// The reader's date, which moves on if a form is left open past midnight.
import locale
import time

// The warning names every helper on the page, and is reported at this one, which is the first.
// allow(may-not-terminate): It's about data_table's callbacks, and ours only reads an id.
pub helper calendar_day() {
  var latest = read_clock()
  pub live today: time.Date = @latest

  task follow_clock {
    loop {
      await sleep(1m)
      @latest = read_clock()
    }
  }
}

fn read_clock() -> time.Date { locale.local_date(Clock.now()) else time.date(Clock.now()) }
