// Moves a circuit that keeps leaking toward replacement.
pub module

import time
import ./policy { Policy }
import ./units { Date, Percent, days_after }

// Advice to plan lapses as the leaks get old, but a deadline stands.
pub type Outlook = keep | plan_replacement | replace_by(time.Date)

internal type History {
  pub readonly deadline: time.Date? = none,
  // The days on which the rate went over the limit, once for each repair that this called for.
  leaks: List<Date> = [],
}

internal fn History.new() -> History { History {} }

internal fn History.record_leak(edit self, policy: Policy, today: Date) {
  if @deadline is not none { return }

  @leaks.retain(date => is_recent(policy, date, today))
  @leaks.push(today)
  if @leaks.size >= policy.replace_after_leaks { @set_deadline(policy, today) }
}

// This catches the circuit that's refilled again and again under one repair that never closes.
internal fn History.record_rate(edit self, policy: Policy, today: Date, yearly_rate: Percent) {
  if @deadline is none and yearly_rate > policy.chronic_percent { @set_deadline(policy, today) }
}

fn History.set_deadline(edit self, policy: Policy, today: Date) {
  @deadline = days_after(today, policy.replacement_days)
}

internal fn History.outlook(self, policy: Policy, today: Date) -> Outlook {
  if @deadline is some(deadline) { return :replace_by(deadline) }

  recent_leaks = @leaks.count(date => is_recent(policy, date, today))
  if recent_leaks >= policy.plan_after_leaks { :plan_replacement } else { :keep }
}

fn is_recent(policy: Policy, date: Date, today: Date) -> Bool {
  time.days_between(date, today) < policy.repeat_days
}
