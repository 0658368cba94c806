import test_tabs { css }
import server/scenarios { wait }
import ../share/sample_prices { day }
import ./main { play }
import ./testing/gym { open_gym }

test "a day is accepted from the moment that it begins in the earliest time zone" {
  begins = day("2027-03-01").start_of_day() + 10h
  check_not_future(day("2027-03-02"), begins, "day")
  expect check_not_future(day("2027-03-02"), begins - 1s, "day") fails _
  expect check_not_future(day("9999-12-31"), begins, "day") fails _
}

test "each form takes the new day after midnight, and keeps the one that it had"
    with scenarios, test_tabs {
  set_time_limit(5m)
  play(() => {
    tess = open_gym().trainer
    wait(14h + 50m)  // A scene starts just after 09:00 on March 1.
    tabs = [tess.open_tab("/"), tess.open_tab("/"), tess.open_tab("/prices/new")]
    tabs[0].click("Record a purchase")
    tabs[1].click("Record a session with Ann")

    for (delay, today) in [(5m, "2027-03-01"), (7m, "2027-03-02")] {
      wait(delay)
      for tab in tabs {
        expect tab.attribute(css("input[type=date]"), "max") == today
        expect tab.value(css("input[type=date]")) == "2027-03-01"
      }
    }
  })
}
