// The firm's thresholds. None has a default, since they differ by country and by contract.
pub module

import ./units { Days, Percent }

pub type Limit = Percent where it >= 0, "can't be negative"
pub type Count = Int where it >= 1

pub data Policy {
  // A yearly leak rate above this opens a repair.
  leak_limit_percent: Limit,
  // The work and its initial test are due this long after a repair opens.
  repair_days: Days,
  // The follow-up test is due this long after the initial test passes. Only the first initial test
  // after the repair's deadline gives this time, and later ones keep its date.
  follow_up_days: Days,
  // The time from one inspection to the next, normally and after a rate over the limit.
  inspection_days: Days,
  extra_inspection_days: Days,
  // Extra inspections go on for at least this long after the repair closes.
  quiet_days: Days,
  // A circuit that goes over the limit this many times within `repeat_days` should have its
  // replacement planned, and then has to be replaced.
  plan_after_leaks: Count,
  replace_after_leaks: Count,
  repeat_days: Days,
  // It also has to be replaced if its yearly rate, repaired or not, goes above this.
  chronic_percent: Limit,
  // How long the firm then has to replace it.
  replacement_days: Days,
}
  where extra_inspection_days <= inspection_days,
    "extra_inspection_days can't be above inspection_days",
    plan_after_leaks <= replace_after_leaks, "plan_after_leaks can't be above replace_after_leaks"
