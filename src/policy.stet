// The firm's thresholds. None has a default, since they differ by country and by contract.
pub module

import ./units { Days, Percent }

pub type Limit = Percent where it >= 0, "can't be negative"

pub data Policy {
  // A yearly leak rate above this opens a repair.
  leak_limit_percent: Limit,
  // The work and its initial test are due this long after a repair opens.
  repair_days: Days,
  // The follow-up test is due this long after the initial test passes.
  follow_up_days: Days,
}
