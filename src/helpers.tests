// What the tests of several modules share.
import time
import ./units { Date }

// Tests count days from January 1, 2026, which is day 0.
pub fn day(number: Int) -> Date {
  time.Date { year: 2026, month: 1, day: 1 }.plus_days(number) else panic("that's a date")
}
