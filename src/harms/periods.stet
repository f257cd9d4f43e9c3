// No log stretches one of the policy's periods, or cuts the quiet one short. Each is measured in
// days with gas in the circuit, by a Tally that shares no code with the library.
part of proved

// Counts the days on which a circuit had gas in it, from its entries alone. `days` are those before
// `latest`. With no shutdown, that's every day.
data Tally { latest: Date, is_empty: Bool, had_gas_on_latest: Bool, days: Int = 0 }

fn Tally.new(circuit: Circuit) -> Tally {
  Tally {
    latest: circuit.latest,
    is_empty: circuit.shut_down is not none,
    had_gas_on_latest: circuit.shut_down is none or circuit.shut_down == circuit.latest,
  }
}

fn Tally.days_before(self, today: Date) -> Int {
  if today == @latest { return @days }

  days_between = if @is_empty { 0 } else { time.days_between(@latest, today) - 1 }
  @days + days_between + if @had_gas_on_latest { 1 } else { 0 }
}

fn Tally.record(edit self, date: Date, event: Event) {
  @days = @days_before(date)
  if date != @latest { @had_gas_on_latest = not @is_empty }
  @latest = date
  if event is :shut_down { @is_empty = true }
  if event is :added(_) {
    @is_empty = false
    @had_gas_on_latest = true
  }
}

spec fn Tally.follows(self, circuit: Circuit) -> Bool {
  @latest == circuit.latest
    and @is_empty == (circuit.shut_down is not none)
    and @had_gas_on_latest == (circuit.shut_down is none or circuit.shut_down == circuit.latest)
}

// Either `date` has passed, or the tally will be at most `limit` when it comes.
spec fn Tally.comes_by(self, date: time.Date, limit: Int) -> Bool {
  date < @latest or @days + time.days_between(@latest, date) <= limit
}

// However often a circuit is shut down and recharged, it gets no more days with gas in it than
// `repair_days` before its repair's deadline has passed.
pub fn shutdowns_buy_no_repair_days(
  start: Circuit,
  opened: Date,
  cause: Event,
  log: [(Date, Event)],
  today: Date,
) -> Bool fails circuits.Problem {
  claim if succeeds { result }

  if start.repair is not none { return true }

  var circuit = copy start
  circuit.record(opened, cause)
  if circuit.repair is none { return true }

  var tally = Tally(circuit)
  for (date, event) in log {
    invariant tally.follows(circuit)
    invariant circuit.repair is some(repair)
      and tally.comes_by(repair.deadline, start.policy.repair_days)

    circuit.record(date, event)
    tally.record(date, event)
    if circuit.repair is none { return true }
  }

  circuit.standing(today).repair is some(repair)
    and (time.days_between(today, repair.deadline) < 0
      or tally.days_before(today) <= start.policy.repair_days)
}

// Nor does it get more than it had left before its follow-up test is overdue, while that's owed.
pub fn shutdowns_buy_no_follow_up_days(start: Circuit, log: [(Date, Event)], today: Date) -> Bool
    fails circuits.Problem {
  claim if succeeds { result }

  some(:follow_up_test(due: first_due, ..)) = start.repair?.next else return true
  days_left = time.days_between(start.latest, first_due)
  var circuit = copy start, tally = Tally(start)
  for (date, event) in log {
    invariant tally.follows(circuit)
    invariant circuit.repair?.next is some(:follow_up_test(due: due, ..))
      and tally.comes_by(due, days_left)

    circuit.record(date, event)
    tally.record(date, event)
    if circuit.repair?.next is not some(:follow_up_test(..)) { return true }
  }

  circuit.standing(today).repair is some(repair)
    and (time.days_between(today, repair.due()) < 0 or tally.days_before(today) <= days_left)
}

// Nor before its inspection is overdue, until it's inspected with gas in it.
pub fn shutdowns_buy_no_inspection_days(start: Circuit, log: [(Date, Event)], today: Date) -> Bool
    fails circuits.Problem {
  claim if succeeds { result }

  days_left = time.days_between(start.latest, start.schedule.due)
  var circuit = copy start, tally = Tally(start)
  for (date, event) in log {
    invariant tally.follows(circuit) and tally.comes_by(circuit.schedule.due, days_left)

    if event is :tested(:inspection, _) and not tally.is_empty { return true }
    circuit.record(date, event)
    tally.record(date, event)
  }

  time.days_between(today, circuit.standing(today).schedule.due) < 0
    or tally.days_before(today) <= days_left
}

// Once an initial test has passed after a repair's deadline, no series of entries gets a refill
// allowed more than `follow_up_days` with gas in it later, unless it closes the repair.
pub fn late_repair_runs_out(start: Circuit, tested: Date, log: [(Date, Event)], today: Date) -> Bool
    fails circuits.Problem {
  claim if succeeds { result }

  late = start.standing(tested).repair else return true
  if late.next is not :initial_test or tested <= late.deadline { return true }

  var circuit = copy start
  circuit.record(tested, :tested(:initial, :passed))
  runs_out_within(start.policy.follow_up_days, circuit, log, today)
}

// The rest of that claim. The prover finds it much more easily without the entry that came first.
fn runs_out_within(days: Int, start: Circuit, log: [(Date, Event)], today: Date) -> Bool
    fails circuits.Problem {
  proved require start.repair?.last_follow_up is some(last)
    and time.days_between(start.latest, last) <= days

  claim if succeeds { result }

  var circuit = copy start, tally = Tally(start)
  for (date, event) in log {
    invariant tally.follows(circuit)
    invariant circuit.repair?.last_follow_up is some(last) and tally.comes_by(last, days)

    circuit.record(date, event)
    tally.record(date, event)
    if circuit.repair is none { return true }
  }

  circuit.standing(today).ban is not none or tally.days_before(today) <= days
}

// In a circuit's whole life, no repair closes if a refill left the circuit over its limit more than
// `follow_up_days` with gas in it after the latest initial test.
pub fn old_work_closes_nothing(
  policy: Policy,
  capacity: Grams,
  since: Date,
  log: [(Date, Event)],
) -> Bool fails circuits.Problem {
  claim if succeeds { result }

  var circuit = Circuit(policy, capacity, since), tally = Tally(circuit)
  var latest_test = 0, has_new_leak = false
  for (date, event) in log {
    invariant circuit.policy == policy and tally.follows(circuit)
    invariant if circuit.repair?.next is some(:follow_up_test(.., recharge_by: recharge_by)) {
      tally.comes_by(recharge_by, latest_test + policy.follow_up_days) and not has_new_leak
    }

    before = circuit.standing(date)
    circuit.record(date, event)
    tally.record(date, event)
    after = circuit.standing(date)
    prove if before.repair?.next is some(:follow_up_test(.., recharge_by: recharge_by)) {
      tally.comes_by(recharge_by, latest_test + policy.follow_up_days) and not has_new_leak
    }

    prove if after.leaked_in_year > before.leaked_in_year {
      event is :added(grams) and grams > before.held
    }

    prove if after.unrepaired_rate > after.limit { circuit.leaks_over_limit(date) }

    if has_new_leak and before.repair is not none and after.repair is none { return false }

    if event is :tested(:initial, :passed) {
      latest_test = tally.days
      has_new_leak = false
    } else if after.leaked_in_year > before.leaked_in_year
        and after.unrepaired_rate > after.limit
        and tally.days - latest_test > policy.follow_up_days {
      has_new_leak = true
    }
  }

  true
}

// In a circuit's whole life, extra inspections never end until it has had `quiet_days` with gas in
// it since its last repair closed.
pub fn idle_days_are_never_quiet(
  policy: Policy,
  capacity: Grams,
  since: Date,
  log: [(Date, Event)],
) -> Bool fails circuits.Problem {
  claim if succeeds { result }

  var circuit = Circuit(policy, capacity, since), tally = Tally(circuit), closed = 0
  for (date, event) in log {
    invariant circuit.policy == policy and tally.follows(circuit)
    invariant if not circuit.is_retired and circuit.schedule.regime is :extra_after_repair(end) {
      tally.days - closed + max(time.days_between(tally.latest, end), 0) >= policy.quiet_days
    }

    (was_open, was_extra) = (circuit.repair is not none, circuit.schedule.regime is not :normal)
    circuit.record(date, event)
    tally.record(date, event)
    if was_open and circuit.repair is none { closed = tally.days }
    if was_extra
        and circuit.schedule.regime is :normal
        and tally.days - closed < policy.quiet_days {
      return false
    }
  }

  true
}
