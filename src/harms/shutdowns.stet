// What a shutdown does to a circuit's dates and refusals.
part of proved

// From one day's standing to the next, a date moves by a day exactly when that day was idle and the
// date wasn't before it. Nothing else in a repair or a schedule changes.
pub fn idle_day_moves_each_date(circuit: Circuit, day: Date, next_day: Date) -> Bool
    fails circuits.Problem {
  claim if succeeds { result }

  if time.days_between(day, next_day) != 1 { return true }

  (before, after) = (circuit.standing(day), circuit.standing(next_day))
  is_idle = not circuit.is_retired
    and circuit.shut_down is some(since)
    and time.days_between(since, day) > 0
  if not is_idle {
    return after.repair == before.repair and after.schedule == before.schedule
  }

  if not moves_on(day, before.schedule.due, after.schedule.due) { return false }
  if before.schedule.regime is :extra_after_repair(end) {
    :extra_after_repair(new_end) = after.schedule.regime else return false
    if not moves_on(day, end, new_end) { return false }
  } else if after.schedule.regime != before.schedule.regime {
    return false
  }

  repair = before.repair else return after.repair is none
  moved = after.repair else return false
  last_follow_up_moves = match (repair.last_follow_up, moved.last_follow_up) {
    (some(last), some(new_last)) => moves_on(day, last, new_last)
    else => moved.last_follow_up == repair.last_follow_up
  }

  step_moves = match (repair.next, moved.next) {
    (
      :follow_up_test(due: due, tested: tested, recharge_by: recharge),
      :follow_up_test(due: new_due, tested: new_tested, recharge_by: new_recharge),
    ) => moves_on(day, due, new_due)
      and new_tested == tested
      and moves_on(day, recharge, new_recharge)
    else => moved.next == repair.next
  }

  moved.opened == repair.opened
    and moves_on(day, repair.deadline, moved.deadline)
    and last_follow_up_moves
    and step_moves
}

fn moves_on(idle_day: Date, date: time.Date, moved: time.Date) -> Bool {
  time.days_between(date, moved) == if time.days_between(idle_day, date) < 0 { 0 } else { 1 }
}

// Shutting down lifts no refusal, however long it lasts, and is never the reason for one.
pub fn shutting_down_lifts_no_ban(untouched: Circuit, date: Date, later: Date) -> Bool
    fails circuits.Problem {
  claim if succeeds { result }

  var emptied = copy untouched
  emptied.record(date, :shut_down)
  if emptied.standing(later).ban is none {
    untouched.standing(date).ban is none
  } else {
    untouched.standing(later).ban is not none
  }
}

// Nor is a refusal lifted by standing empty, if it began during the shutdown.
pub fn waiting_lifts_no_ban(circuit: Circuit, today: Date, later: Date) -> Bool
    fails circuits.Problem {
  claim if succeeds { result }

  time.days_between(today, later) < 0
    or circuit.standing(today).ban is none
    or circuit.standing(later).ban is not none
}
