import ../share/price_list { day }

test "a day is accepted from the moment that it begins in the earliest time zone" {
  begins = day("2027-03-01").start_of_day() + 10h
  check_not_future(day("2027-03-02"), begins, "day")
  expect check_not_future(day("2027-03-02"), begins - 1s, "day") fails _
  expect check_not_future(day("9999-12-31"), begins, "day") fails _
}
