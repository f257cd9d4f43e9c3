// Moves a date past the days that a circuit spent wholly shut down.
import time
import ./units { Date }

// Idle days in a row, from `first` up to the day before `until`.
pub data IdleDays { first: time.Date, until: Date }

// Each idle day moves a date one day later, unless the date is before it. A date that the first one
// moves stays ahead of the others too.
pub fn IdleDays.move(self, date: time.Date) -> time.Date {
  if date < @first { return date }

  date.plus_days(time.days_between(@first, @until))
    else panic("no date is more than 100 years ahead of the first idle day")
}
