// Moves a date past the days that a circuit spent wholly shut down.
import time
import ./units { Date }

// Idle days in a row, from `first` up to the day before `until`.
pub data IdleDays { first: time.Date, until: Date }

// Each idle day moves a date one day later, unless the date is before it. A date that the first one
// moves stays ahead of the others too.
pub fn IdleDays.move(self, date: time.Date) -> time.Date {
  require time.days_between(@first, date) <= 36_500 and @first < @until

  claim never panics
  claim time.days_between(date, result)
    == if date < @first { 0 } else { time.days_between(@first, @until) }

  if date < @first { return date }

  date.plus_days(time.days_between(@first, @until))
    else panic("100 years after the year 9000 is still in the calendar")
}
