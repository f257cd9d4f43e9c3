// The rules that a Circuit's methods claim to follow. Only proofs use them. They say what the code
// should do in their own words, so don't share code between the two, or one slip would be in both.
part of circuits

// The rules of `record`. In each, `self` is what `before` has become by accepting one entry.

// A shutdown lasts until any gas is added, and nothing brings a retired circuit back.
spec fn Circuit.follows_service_rules(self, before: Circuit, date: Date, event: Event) -> Bool {
  shutdown_lasts = match event {
    :shut_down => @shut_down == date
    :added(_) => @shut_down is none
    else => @shut_down == before.shut_down
  }

  shutdown_lasts and @is_retired == (before.is_retired or event is :retired)
}

spec fn Circuit.follows_gas_rules(self, before: Circuit, date: Date, event: Event) -> Bool {
  held = match event {
    :added(grams) => max(before.gas.held - grams, 0)
    :recovered(grams) => before.gas.held + grams
    :written_off(grams) => before.gas.held - grams
    else => before.gas.held
  }

  // Leakage counts for 365 days.
  leaked = before.leakage_in(event)
  @gas.held == held and every day: Date {
    if time.days_between(date, day) >= 0 {
      @gas.year_total(day)
        == before.gas.year_total(day) + if time.days_between(date, day) < 365 { leaked } else { 0 }
    }
  }
}

spec fn Circuit.follows_limit_rules(self, before: Circuit, date: Date, event: Event) -> Bool {
  // Leakage is held against the limit until its repair has closed, or it's a year old.
  leaked = before.leakage_in(event)
  unrepaired = if before.is_over_limit and @repair is none {
    0
  } else if leaked > 0 {
    min(before.unrepaired_grams + leaked, @gas.year_total(date))
  } else {
    before.unrepaired_grams
  }

  // A circuit is over its limit from such a top-up until the repair closes.
  is_high = @is_high_top_up(before, date, event)
  is_over = is_high or (before.is_over_limit and @repair is not none)

  // Gas opens a repair exactly when it takes the rate over the limit.
  gas_opens_repair = if before.repair is none and is_about_gas(event) {
    (@repair is not none) == is_high
  }

  @unrepaired_grams == unrepaired and @is_over_limit == is_over and gas_opens_repair
}

// This rule and those below go by the dates of that day's standing, which idle days may have moved.
spec fn Circuit.follows_deadline_rules(self, before: Circuit, date: Date, event: Event) -> Bool {
  // A new repair has the firm's deadline.
  new_repair_is_dated = if before.repair is none and @repair is some(repair) {
    repair.opened == date and time.days_between(date, repair.deadline) == @policy.repair_days
  }

  // A top-up over the limit, too long after the initial test, sends an open repair back to the
  // work, by the earlier of its two dates. Nothing else moves its deadline, and other gas changes
  // nothing.
  open_repair_keeps_dates = if before.repair_on(date) is some(open) and @repair is some(repair) {
    if @is_high_top_up(before, date, event)
        and open.next is :follow_up_test(due: missed, .., recharge_by: recharge_by)
        and date > recharge_by {
      repair.opened == open.opened
        and repair.next is :work
        and repair.deadline == if missed < open.deadline { missed } else { open.deadline }
    } else if is_about_gas(event) {
      repair == open
    } else {
      repair.opened == open.opened and repair.deadline == open.deadline
    }
  }

  // These entries move no date themselves.
  is_dateless = event is :recovered(_) | :written_off(_) | :shut_down | :retired
    or (event is :added(_) and before.leakage_in(event) == 0)
  others_move_no_date = if is_dateless {
    @repair == before.repair_on(date) and @schedule == before.schedule_on(date)
  }

  new_repair_is_dated and open_repair_keeps_dates and others_move_no_date
}

spec fn Circuit.follows_step_rules(self, before: Circuit, date: Date, event: Event) -> Bool {
  owed = before.repair_on(date)?.next
  last_follow_up = before.repair_on(date)?.last_follow_up
  next = @repair?.next

  // The only way to close a repair is the work, then the initial test, then the follow-up test on a
  // running circuit with at most half of its gas out. Only work, a failed test or a top-up opens
  // one.
  steps_go_in_order = match event {
    :repaired => next is some(:initial_test)
    :tested(_, :failed) => next is some(:work)
    :tested(:initial, :passed) if owed is some(:initial_test) => {
      next is some(:follow_up_test(due: due, tested: tested, recharge_by: recharge_by))
        and tested == date
        and time.days_between(date, recharge_by) == @policy.follow_up_days
        and if last_follow_up is some(last) {
          due == last
        } else {
          time.days_between(date, due) == @policy.follow_up_days
        }
    }
    :tested(:follow_up, :passed) if before.can_pass() and owed is some(:follow_up_test(..)) =>
      next is none
    :added(_) => next == owed or next is some(:work)
    else => next == owed
  }

  // The first initial test that counts after the deadline sets the last follow-up date, for good.
  last_date_is_set_once = if @repair is some(repair) {
    is_late_test =
      event is :tested(:initial, :passed) and owed is some(:initial_test) and date > repair.deadline
    if is_late_test and last_follow_up is none {
      repair.last_follow_up is some(last)
        and time.days_between(date, last) == @policy.follow_up_days
    } else {
      repair.last_follow_up == last_follow_up
    }
  }

  steps_go_in_order and last_date_is_set_once
}

spec fn Circuit.follows_regime_rules(self, before: Circuit, date: Date, event: Event) -> Bool {
  regime = before.schedule_on(date).regime

  // Extra inspections start exactly when a top-up takes the rate over the limit.
  extra_ones_start = if regime is :normal {
    (@schedule.regime is not :normal) == @is_high_top_up(before, date, event)
  }

  // They end only when one passes and counts, after the quiet period.
  extra_ones_end = if regime is not :normal {
    (@schedule.regime is :normal)
      == (regime is :extra_after_repair(end)
        and date >= end
        and before.can_pass()
        and event is :tested(:inspection, :passed))
  }

  // That period is counted from the day that the last repair closed.
  quiet_period_is_whole = if @schedule.regime is :extra_after_repair(end) {
    @schedule.regime == regime
      or (regime is :extra_during_repair and time.days_between(date, end) == @policy.quiet_days)
  }

  extra_ones_start and extra_ones_end and quiet_period_is_whole
}

spec fn Circuit.follows_inspection_rules(self, before: Circuit, date: Date, event: Event) -> Bool {
  was_due = before.schedule_on(date).due
  days_left = time.days_between(date, @schedule.due)

  // A running circuit's inspection sets the date of the next, unless it passes with most of the gas
  // out. A rate over the limit can bring that forward.
  is_inspection = (before.can_pass() and event is :tested(:inspection, :passed))
    or (before.shut_down is none and event is :tested(:inspection, :failed))
  next_one_is_dated = if is_inspection {
    days_left
      == if @schedule.regime is :normal {
        @policy.inspection_days
      } else {
        @policy.extra_inspection_days
      }
  } else if @is_high_top_up(before, date, event) {
    days_left == min(time.days_between(date, was_due), @policy.extra_inspection_days)
  } else {
    @schedule.due == was_due
  }

  // Nothing but an inspection puts off the next one.
  next_one_is_dated and (is_inspection or @schedule.due <= was_due)
}

// Going over the limit counts as one leak, however many refills follow under that repair.
spec fn Circuit.follows_leak_count_rules(self, before: Circuit, date: Date) -> Bool {
  if @history.deadline is none {
    @history.leaks
      == if @has_new_leak(before) { before.history.leaks + [date] } else { before.history.leaks }
  }
}

spec fn Circuit.follows_replacement_rules(self, before: Circuit, date: Date, event: Event) -> Bool {
  // Nothing moves a replacement's deadline.
  if before.history.deadline is not none { return @history.deadline == before.history.deadline }

  // It's set exactly when a top-up makes the rate chronic, or is one leak too many. The firm then
  // has its `replacement_days`.
  earlier_leaks = before.history.leaks_within(@policy.repeat_days, date)
  must_be_replaced = (before.leakage_in(event) > 0 and @is_chronic(date))
    or (@has_new_leak(before) and earlier_leaks + 1 >= @policy.replace_after_leaks)
  match @history.deadline {
    some(deadline) =>
      must_be_replaced and time.days_between(date, deadline) == @policy.replacement_days
    none => not must_be_replaced
  }
}

// Each lapse is listed for good.
spec fn Circuit.follows_lapse_rules(self, before: Circuit, date: Date, event: Event) -> Bool {
  @findings == match before.lapse_in(date, event) {
    some(lapse) => before.findings + [Finding { date, lapse }]
    none => before.findings
  }
}

// The rules of `standing`.

spec fn Circuit.is_shown_by(self, standing: Standing, today: Date) -> Bool {
  // Only idle days since the latest entry move a date. harms/shutdowns.stet says how far.
  dates_stay = if @shut_down is none or today == @latest {
    standing.repair == @repair and standing.schedule == @schedule
  }

  standing.leaked_in_year == @gas.year_total(today)
    and standing.yearly_rate == share_of(@capacity, standing.leaked_in_year)
    and standing.unrepaired_rate
      == share_of(@capacity, min(standing.leaked_in_year, @unrepaired_grams))
    and standing.limit == @policy.leak_limit_percent
    and standing.held == @gas.held
    and standing.top_up == @top_up(today, standing.leaked_in_year)
    and standing.shut_down == @shut_down
    and standing.repair == @repair_on(today)
    and standing.schedule == @schedule_on(today)
    and standing.findings == @findings
    and standing.ban == @refusal(today)
    and dates_stay
}

// A refill is allowed exactly when the circuit is in service and nothing is overdue.
spec fn Circuit.follows_refill_rules(self, standing: Standing, today: Date) -> Bool {
  (standing.ban is none)
    == not (@is_retired
      or (@history.deadline is some(deadline) and today > deadline)
      or (standing.repair is some(repair) and is_overdue(repair, today)))
}

spec fn Circuit.follows_outlook_rules(self, standing: Standing, today: Date) -> Bool {
  if @history.deadline is some(deadline) {
    standing.outlook == :replace_by(deadline)
  } else if @history.leaks_within(@policy.repeat_days, today) >= @policy.plan_after_leaks {
    standing.outlook is :plan_replacement
  } else {
    standing.outlook is :keep
  }
}

// The rules of idle days.

// Whether a stored `date` has become `moved` by `today`.
spec fn Circuit.moves(self, date: time.Date, moved: time.Date, today: Date) -> Bool {
  not_idle = if @shut_down == @latest { 1 } else { 0 }
  is_stopped =
    @shut_down is not none and not @is_retired and time.days_between(@latest, date) >= not_idle
  time.days_between(date, moved)
    == if is_stopped { max(time.days_between(@latest, today) - not_idle, 0) } else { 0 }
}

spec fn Circuit.moves_repair(self, before: Repair, after: Repair, today: Date) -> Bool {
  after.opened == before.opened
    and @moves(before.deadline, after.deadline, today)
    and if before.next is :follow_up_test(due: due, tested: tested, recharge_by: recharge_by) {
      after.next is :follow_up_test(due: new_due, tested: new_tested, recharge_by: new_recharge_by)
        and @moves(due, new_due, today)
        and new_tested == tested
        and @moves(recharge_by, new_recharge_by, today)
    } else {
      after.next == before.next
    }
    and if before.last_follow_up is some(last) {
      after.last_follow_up is some(new_last) and @moves(last, new_last, today)
    } else {
      after.last_follow_up is none
    }
}

spec fn Circuit.moves_schedule(self, before: Schedule, after: Schedule, today: Date) -> Bool {
  @moves(before.due, after.due, today)
    and if before.regime is :extra_after_repair(end) {
      after.regime is :extra_after_repair(new_end) and @moves(end, new_end, today)
    } else {
      after.regime == before.regime
    }
}

// The terms that the rules are written in.

// Only gas beyond what was recovered is leakage.
spec fn Circuit.leakage_in(self, event: Event) -> Int {
  if event is :added(grams) { max(grams - @gas.held, 0) } else { 0 }
}

// Whether the entry that made `before` into `self` had some leakage, and left it over the limit.
spec fn Circuit.is_high_top_up(self, before: Circuit, date: Date, event: Event) -> Bool {
  before.leakage_in(event) > 0 and @leaks_over_limit(date)
}

spec fn Circuit.has_new_leak(self, before: Circuit) -> Bool {
  @is_over_limit and not before.is_over_limit
}

spec fn is_about_gas(event: Event) -> Bool {
  event is :added(_) | :recovered(_) | :written_off(_) | :shut_down
}

// Whether a follow-up test or an inspection that passes now would count.
spec fn Circuit.can_pass(self) -> Bool { @shut_down is none and @gas.held * 2 <= @capacity }

spec fn Circuit.is_impossible(self, date: Date, event: Event) -> Bool {
  date < @latest
    or (@is_retired and event is not :recovered(_) | :written_off(_))
    or (event is :shut_down and @shut_down is not none)
    or (event is :recovered(grams) and (@gas.held + grams) * 4 > @capacity * 5)
    or (event is :written_off(grams) and grams > @gas.held)
    or (event is :added(grams) and grams * 4 > @capacity * 5)
    or (event is :added(grams) and @gas.year_total(date) + grams > max_grams_in_year)
}

// The only lapses are new gas while refills are refused, a follow-up test or inspection that passes
// during a shutdown or with most of the gas out, and a verification test that passes out of turn.
spec fn Circuit.lapse_in(self, date: Date, event: Event) -> Lapse? {
  owed = @repair?.next
  match event {
    :added(grams) if grams > @gas.held => :banned_refill(grams - @gas.held, try @refusal(date))
    :tested(:follow_up, :passed) if @shut_down is not none => :test_while_shut_down(:follow_up)
    :tested(:inspection, :passed) if @shut_down is not none => :test_while_shut_down(:inspection)
    :tested(kind, :passed) if kind is :follow_up | :inspection and @gas.held * 2 > @capacity =>
      :test_while_gas_is_out(kind)
    :tested(:initial, :passed) if owed is not some(:initial_test) => :test_out_of_turn(:initial)
    :tested(:follow_up, :passed) if owed is not some(:follow_up_test(..)) =>
      :test_out_of_turn(:follow_up)
    else => none
  }
}

// Of the reasons to refuse a refill that apply, this is the one that's hardest to put right.
spec fn Circuit.refusal(self, date: Date) -> Ban? {
  replacement_is_overdue = @history.deadline is some(deadline) and date > deadline
  repair_is_overdue = @repair_on(date) is some(repair) and is_overdue(repair, date)
  match (@is_retired, replacement_is_overdue, repair_is_overdue) {
    (true, _, _) => :retired
    (false, true, _) => :replacement_overdue
    (false, false, true) => :repair_overdue
    (false, false, false) => none
  }
}

// The comparison is exact, with no rounding. A Percent's units are hundredths of a percent.
internal spec fn Circuit.leaks_over_limit(self, date: Date) -> Bool {
  min(@gas.year_total(date), @unrepaired_grams) * 10_000
    > @policy.leak_limit_percent.units * @capacity
}

spec fn Circuit.is_chronic(self, date: Date) -> Bool {
  @gas.year_total(date) * 10_000 > @policy.chronic_percent.units * @capacity
}

spec fn is_overdue(repair: Repair, today: Date) -> Bool {
  if repair.next is :follow_up_test(due: due, ..) { today > due } else { today > repair.deadline }
}
