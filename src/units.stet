// The quantities that the rules are written in. Each range is checked once, where a value comes in.
pub module

import time

// The upper limit, 1,000 tonnes, is far above any real circuit, and keeps rates from overflowing.
pub type Grams = Int where 1 <= it <= 1_000_000_000

// A share of a circuit's capacity, such as 12.50.
pub type Percent = Decimal(2)

// A period that the firm sets, of up to 100 years.
pub type Days = Int where 1 <= it <= 36_500

// The calendar ends in 9999, and this leaves room for any deadline that's counted from a Date.
pub type Date = time.Date where it.year <= 9000, "must be in the year 9000 or earlier"

// Returns the date that's `days` after `start`.
pub fn days_after(start: Date, days: Days) -> time.Date {
  claim time.days_between(start, result) == days

  start.plus_days(days) else panic("100 years after the year 9000 is still in the calendar")
}

// Returns `grams` as a share of `capacity`. It rounds up, so that a share that's over a limit by
// any amount compares as over it, and prints that way too.
pub fn share_of(capacity: Grams, grams: Size) -> Percent {
  claim (result.units - 1) * capacity < grams * 10_000 <= result.units * capacity
  claim every limit: Percent {
    (result > limit) == (grams * 10_000 > limit.units * capacity)
  }

  Percent.units((grams * 10_000).ceil_div(capacity))
}

// Returns the most whole grams whose share of `capacity` isn't over `limit`. A limit can be any
// size, so that may not fit in an Int.
pub fn most_within(capacity: Grams, limit: Percent) -> i128 {
  proved require limit >= 0

  claim result * 10_000 <= limit.units * capacity < (result + 1) * 10_000

  i128(limit.units) * capacity / 10_000
}

expect share_of(40_000, 0) == 0
expect share_of(40_000, 4000) == 10
expect share_of(40_000, 4001) == 10.01
expect share_of(1, 1_000_000_000) == 100_000_000_000
expect most_within(40_000, 10) == 4000
expect most_within(12_345, 7.25) == 895
expect most_within(9, 10) == 0

test "the longest period fits after the last date" {
  expect "{days_after(time.Date { year: 9000, month: 12, day: 31 }, 36_500)}" == "9100-12-07"
}
