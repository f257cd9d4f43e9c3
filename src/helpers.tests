// What the tests of several modules share.
import time
import ./circuits { Circuit }
import ./events { Event }
import ./policy { Policy }
import ./units { Date }

// Tests count days from January 1, 2026, which is day 0.
pub fn day(number: Int) -> Date {
  time.Date { year: 2026, month: 1, day: 1 }.plus_days(number) else panic("that's a date")
}

pub const usual_policy = Policy {
  leak_limit_percent: 10,
  repair_days: 30,
  follow_up_days: 10,
  inspection_days: 365,
  extra_inspection_days: 90,
  quiet_days: 180,
  plan_after_leaks: 2,
  replace_after_leaks: 3,
  repeat_days: 730,
  chronic_percent: 125,
  replacement_days: 365,
}

// A circuit of 10 kg, whose limit is 1,000 g a year, after these entries.
pub fn circuit_after(log: [(Int, Event)]) -> Circuit {
  var circuit = Circuit(usual_policy, 10_000, day(0))
  for (number, event) in log { circuit.record(day(number), event) }
  circuit
}
