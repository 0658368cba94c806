// The server has no time zone, so a date is only in the future if it hasn't begun anywhere.
import calls
import time

const earliest_zone_offset = 14h

pub fn check_not_future(day: time.Date, now: Moment, field: Str) {
  if day > time.date(now + earliest_zone_offset) {
    fail calls.invalid("That day hasn't come yet.", field: field)
  }
}
