// Follows one circuit's repair from the day that it opens, through its two tests, until it closes.
pub module

import time
import ./events { Outcome, Test }
import ./idle { IdleDays }
import ./policy { Policy }
import ./units { Date, days_after }

// What an open repair needs next. Label a follow-up test's dates wherever they're given or matched,
// since the compiler checks a label against its place.
pub type Step =
  | work
  | initial_test
  | follow_up_test(
    // The last day on which the follow-up test is on time.
    due: time.Date,
    // The day of the latest initial test that counted. No rule goes by it, and idle days don't move
    // it. It's here for library callers, who may show it, and whose patterns expect three dates.
    tested: Date,
    // The last day on which a top-up over the limit calls for no new work. It's the same as `due`,
    // unless the repair's last follow-up date came first.
    recharge_by: time.Date,
  )

pub data Repair {
  opened: Date,
  // The last day for the work and its initial test. It can come forward, but only idle days put it
  // off.
  deadline: time.Date,
  next: Step,
  // The first initial test after the deadline sets this. No later one gives more time.
  last_follow_up: time.Date? = none,
}

// The last day on which the next step is on time.
pub fn Repair.due(self) -> time.Date {
  match @next {
    :work | :initial_test => @deadline
    :follow_up_test(due: due, ..) => due
  }
}

// Whether this test is the next step.
internal fn Repair.is_waiting_for(self, kind: Test) -> Bool {
  match @next {
    :work => false
    :initial_test => kind is :initial
    :follow_up_test(..) => kind is :follow_up
  }
}

internal fn Repair.postponed(self, idle: IdleDays) -> Repair {
  Repair {
    opened: @opened,
    deadline: idle.move(@deadline),
    next: match @next {
      :work | :initial_test => @next
      :follow_up_test(due: due, tested: tested, recharge_by: recharge_by) =>
        :follow_up_test(due: idle.move(due), tested: tested, recharge_by: idle.move(recharge_by))
    },
    last_follow_up: @last_follow_up.map(last => idle.move(last)),
  }
}

// Returns the repair that's already open, with its dates as they are, or else a new one.
fn open_or_new(open: Repair?, policy: Policy, today: Date) -> Repair {
  open else Repair { opened: today, deadline: days_after(today, policy.repair_days), next: :work }
}

// Each of the functions below takes the open repair, if there is one, and returns what it becomes.

// Soon after the initial test, a top-up may be the recharge that the follow-up test needs. Any
// later, it shows a leak that the work didn't mend. That has its own date, since a last follow-up
// date may have passed before the test was even done.
internal fn after_high_rate(open: Repair?, policy: Policy, today: Date) -> Repair {
  repair = open_or_new(open, policy, today)
  :follow_up_test(due: due, .., recharge_by: recharge_by) = repair.next else return repair
  if today <= recharge_by { return repair }

  // If the repair went back to a later deadline, the top-up would lift its own refusal.
  Repair {
    ..repair,
    next: :work,
    deadline: if due < repair.deadline { due } else { repair.deadline },
  }
}

// Work opens a repair too. A technician usually mends a leak before recharging the circuit, so the
// rate that calls for the repair is only known afterward, and the work has to count.
internal fn after_work(open: Repair?, policy: Policy, today: Date) -> Repair {
  Repair { ..open_or_new(open, policy, today), next: :initial_test }
}

internal fn after_test(
  open: Repair?,
  policy: Policy,
  today: Date,
  kind: Test,
  outcome: Outcome,
) -> Repair? {
  // Any test that fails has found a leak, so it undoes whatever had passed.
  if outcome is :failed {
    return Repair { ..open_or_new(open, policy, today), next: :work }
  }

  repair = try open
  if not repair.is_waiting_for(kind) { return repair }

  // The follow-up test is the last step, so it closes the repair.
  if kind is :initial { after_initial_test(repair, policy, today) } else { none }
}

fn after_initial_test(repair: Repair, policy: Policy, today: Date) -> Repair {
  recharge_by = days_after(today, policy.follow_up_days)
  due = repair.last_follow_up else recharge_by
  Repair {
    ..repair,
    next: :follow_up_test(due: due, tested: today, recharge_by: recharge_by),
    last_follow_up: if today > repair.deadline { due } else { none },
  }
}
