// Moves a circuit that keeps leaking toward replacement.
pub module

import time
import ./policy { Policy }
import ./units { Date, Percent, days_after }

// Advice to plan lapses as the leaks get old, but a deadline stands.
pub type Outlook = keep | plan_replacement | replace_by(time.Date)

internal type History {
  pub readonly deadline: time.Date? = none,
  // The days on which the rate went over the limit, in order, once for each repair that this called
  // for. They're only kept until there's a deadline.
  pub readonly leaks: List<Date> = [],
}
  claim every later in 0..@leaks.size {
    every earlier in 0..later { time.days_between(@leaks[earlier], @leaks[later]) >= 0 }
  }

internal fn History.new() -> History { History {} }

internal spec fn History.has_none_after(self, day: Date) -> Bool {
  every leak in @leaks { time.days_between(leak, day) >= 0 }
}

// How many leaks there were in the `days` that end with `day`.
internal spec fn History.leaks_within(self, days: Int, day: Date) -> Int {
  @leaks.count(leak => time.days_between(leak, day) < days)
}

internal fn History.record_leak(edit self, policy: Policy, today: Date) {
  proved require @has_none_after(today)

  claim if old @deadline is none {
    (@deadline is not none)
      == ((old self).leaks_within(policy.repeat_days, today) + 1 >= policy.replace_after_leaks)
  }

  if @deadline is not none { return }

  @leaks.push(today)
  if @recent_leaks(policy, today) >= policy.replace_after_leaks { @set_deadline(policy, today) }
}

// This catches the circuit that's refilled again and again under one repair that never closes.
internal fn History.record_rate(edit self, policy: Policy, today: Date, yearly_rate: Percent) {
  if @deadline is none and yearly_rate > policy.chronic_percent { @set_deadline(policy, today) }
}

fn History.set_deadline(edit self, policy: Policy, today: Date) {
  @deadline = days_after(today, policy.replacement_days)
}

internal fn History.outlook(self, policy: Policy, today: Date) -> Outlook {
  if @deadline is some(deadline) { return :replace_by(deadline) }

  if @recent_leaks(policy, today) >= policy.plan_after_leaks { :plan_replacement } else { :keep }
}

fn History.recent_leaks(self, policy: Policy, today: Date) -> Int {
  claim result == @leaks_within(policy.repeat_days, today)

  @leaks.size - @leaks.partition_point(date => time.days_between(date, today) >= policy.repeat_days)
}
