import ./sample_prices { day, offer, usual_offers, usual_prices }

test "a larger pack has to cost less per session, and more in total" {
  expect first_misfit(usual_offers()) is none
  expect first_misfit([offer(1, 60), offer(5, 299.99)]) is none

  misfit = each(offer(10, 540), offer(10, 600), offer(10, 270), offer(10, 48), offer(5, 260))
  expect first_misfit([offer(1, 60), offer(5, 270), misfit]) == (offer(5, 270), misfit)
}

test "prices are in force from their first day until the next ones start" {
  history = [usual_prices("2027-01-01"), usual_prices("2027-02-01")]
  expect in_force(history, day("2026-12-31")) is none
  expect in_force(history, day(each("2027-01-01", "2027-01-31"))) == history[0]
  expect in_force(history, day(each("2027-02-01", "2999-01-01"))) == history[1]
  expect in_force([], day("2027-01-01")) is none
}

test "of two lists that start on one day, the later one is in force" {
  corrected = PriceList { starts: day("2027-01-01"), offers: [offer(1, 65)] }
  expect in_force([usual_prices(), corrected], day("2027-01-01")) == corrected
}
