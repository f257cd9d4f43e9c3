// When a circuit is next inspected, and when extra inspections can return to normal.
pub module

import time
import ./events { Outcome }
import ./idle { IdleDays }
import ./policy { Policy }
import ./units { Date, days_after }

// Extra inspections last while a repair is open, and then for a quiet period. The first one to pass
// on or after `quiet_until` returns them to normal.
pub type Regime = normal | extra_during_repair | extra_after_repair(quiet_until: time.Date)

// `due` is the last day on which the next inspection is on time.
pub data Schedule { regime: Regime, due: time.Date }

internal fn Schedule.new(policy: Policy, since: Date) -> Schedule {
  Schedule { regime: :normal, due: days_after(since, policy.inspection_days) }
}

internal fn Schedule.postponed(self, idle: IdleDays) -> Schedule {
  Schedule {
    regime: match @regime {
      :normal | :extra_during_repair => @regime
      :extra_after_repair(quiet_until) => :extra_after_repair(idle.move(quiet_until))
    },
    due: idle.move(@due),
  }
}

// Extra inspections never put off one that was due sooner.
internal fn Schedule.start_extra(edit self, policy: Policy, today: Date) {
  claim time.days_between(today, @due)
    == min(time.days_between(today, old @due), policy.extra_inspection_days)

  @regime = :extra_during_repair
  first_extra = days_after(today, policy.extra_inspection_days)
  if first_extra < @due { @due = first_extra }
}

// The quiet period begins when the repair closes, and any new repair cancels it.
internal fn Schedule.follow_repair(edit self, policy: Policy, today: Date, is_open: Bool) {
  match @regime {
    :normal => {}
    :extra_during_repair => if not is_open {
      @regime = :extra_after_repair(days_after(today, policy.quiet_days))
    }
    :extra_after_repair(_) => if is_open { @regime = :extra_during_repair }
  }
}

internal fn Schedule.inspect(edit self, policy: Policy, today: Date, outcome: Outcome) {
  if outcome is :passed and @regime is :extra_after_repair(quiet_until) and today >= quiet_until {
    @regime = :normal
  }

  interval = if @regime is :normal { policy.inspection_days } else { policy.extra_inspection_days }
  @due = days_after(today, interval)
}
