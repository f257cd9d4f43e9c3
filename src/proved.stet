// Harms that must never happen, each tried through the library's public calls. Every function
// returns whether the harm was avoided, and its claim says that it always is.
import time
import ./circuits { Circuit, Standing }
import ./events { Event, Test }
import ./policy { Policy }
import ./units { Date, Grams }

// Servicing a circuit never makes it look like a leaker, however long its gas is out. Once the gas
// is back, no part of any standing shows that it happened, except that putting it back ends a
// shutdown.
pub fn servicing_costs_nothing(
  untouched: Circuit,
  grams: Grams,
  out: Date,
  back: Date,
  later: Date,
) -> Bool fails circuits.Problem {
  claim if succeeds { result }

  var serviced = copy untouched
  serviced.record(out, :recovered(grams))
  spec emptied = serviced
  serviced.record(back, :added(grams))
  if untouched.shut_down is none { return serviced.standing(later) == untouched.standing(later) }

  proof circuits.idle_days_add_up(untouched, emptied, back)
  serviced.standing(back) == Standing { ..untouched.standing(back), shut_down: none }
}

// Writing gas off hides no leakage, lifts no refusal and is no lapse. Only the gas that's waiting
// to go back is any different, and the top-up amount that includes it, which falls by no more than
// was written off.
pub fn writing_off_changes_nothing_else(
  untouched: Circuit,
  grams: Grams,
  date: Date,
  later: Date,
) -> Bool fails circuits.Problem {
  claim if succeeds { result }

  var circuit = copy untouched
  circuit.record(date, :written_off(grams))
  after = circuit.standing(later)
  proof circuits.idle_days_add_up(untouched, circuit, later)
  before = untouched.standing(later)
  top_up_follows = match (before.top_up, after.top_up) {
    (some(amount), some(less)) => amount - grams <= less <= amount
    else => after.top_up == before.top_up
  }

  top_up_follows and before == Standing { ..after, held: after.held + grams, top_up: before.top_up }
}

// No slip of the pen is believed if it moves more gas, in or out, than the circuit could have in
// it: 125% of its capacity.
pub fn no_entry_moves_more_than_fits(untouched: Circuit, date: Date, event: Event) -> Bool
    fails circuits.Problem {
  claim if succeeds { result }

  var circuit = copy untouched
  circuit.record(date, event)
  match event {
    :added(grams) | :recovered(grams) | :written_off(grams) =>
      grams * 100 <= untouched.capacity * 125
    else => true
  }
}

// Nobody can buy time, on that day or any later one, by topping a circuit up.
pub fn refilling_lifts_no_ban(untouched: Circuit, grams: Grams, date: Date, later: Date) -> Bool
    fails circuits.Problem {
  claim if succeeds { result }

  var refilled = copy untouched
  refilled.record(date, :added(grams))
  untouched.standing(later).ban is none or refilled.standing(later).ban is not none
}

// Nor does a top-up put off the step that's owed, or either of a repair's final dates, even if it
// ends a shutdown.
pub fn refilling_extends_no_repair(untouched: Circuit, grams: Grams, date: Date) -> Bool
    fails circuits.Problem {
  claim if succeeds { result }

  before = untouched.standing(date).repair else return true
  var refilled = copy untouched
  refilled.record(date, :added(grams))
  refilled.repair is some(after)
    and after.due() <= before.due()
    and after.deadline <= before.deadline
    and after.last_follow_up == before.last_follow_up
}

// Whether a repair was opened, or a replacement's deadline set, between these two standings.
fn has_started_something(before: Standing, after: Standing) -> Bool {
  (before.repair is none and after.repair is not none)
    or (before.outlook is not :replace_by(_) and after.outlook is :replace_by(_))
}

// A technician who keeps to the top-up amount starts no repair or replacement, and makes no lapse.
pub fn top_up_is_safe(untouched: Circuit, today: Date, grams: Grams) -> Bool
    fails circuits.Problem {
  claim if succeeds { result }

  before = untouched.standing(today)
  amount = before.top_up else return true
  if grams > amount { return true }

  var refilled = copy untouched
  refilled.record(today, :added(grams))
  after = refilled.standing(today)
  not has_started_something(before, after) and after.findings == before.findings
}

// The amount is no lower than it has to be. Any more starts one or the other, unless it's the
// capacity, which it's never above.
pub fn top_up_is_the_most(untouched: Circuit, today: Date, grams: Grams) -> Bool
    fails circuits.Problem {
  claim if succeeds { result }

  before = untouched.standing(today)
  amount = before.top_up else return true
  if amount >= untouched.capacity { return amount == untouched.capacity }
  if grams <= amount { return true }

  var refilled = copy untouched
  refilled.record(today, :added(grams))
  has_started_something(before, refilled.standing(today))
}

// There's an amount exactly when refills are allowed and no repair is open. So nobody is shown one
// while refills are refused.
pub fn top_up_is_given(circuit: Circuit, today: Date) -> Bool fails circuits.Problem {
  claim if succeeds { result }

  standing = circuit.standing(today)
  (standing.top_up is not none) == (standing.ban is none and standing.repair is none)
}

// Counts the days on which a circuit had gas in it, from its entries alone. `days` are those before
// `latest`. With no shutdown, that's every day.
data Tally { latest: Date, is_empty: Bool, had_gas_on_latest: Bool, days: Int = 0 }

fn Tally.new(circuit: Circuit) -> Tally {
  Tally {
    latest: circuit.latest,
    is_empty: circuit.shut_down is not none,
    had_gas_on_latest: circuit.shut_down is none or circuit.shut_down == circuit.latest,
  }
}

fn Tally.days_before(self, today: Date) -> Int {
  if today == @latest { return @days }

  days_between = if @is_empty { 0 } else { time.days_between(@latest, today) - 1 }
  @days + days_between + if @had_gas_on_latest { 1 } else { 0 }
}

fn Tally.record(edit self, date: Date, event: Event) {
  @days = @days_before(date)
  if date != @latest { @had_gas_on_latest = not @is_empty }
  @latest = date
  if event is :shut_down { @is_empty = true }
  if event is :added(_) {
    @is_empty = false
    @had_gas_on_latest = true
  }
}

spec fn Tally.follows(self, circuit: Circuit) -> Bool {
  @latest == circuit.latest
    and @is_empty == (circuit.shut_down is not none)
    and @had_gas_on_latest == (circuit.shut_down is none or circuit.shut_down == circuit.latest)
}

// Either `date` has passed, or the tally will be at most `limit` when it comes.
spec fn Tally.comes_by(self, date: time.Date, limit: Int) -> Bool {
  date < @latest or @days + time.days_between(@latest, date) <= limit
}

// In a circuit's whole life, no repair closes if a refill left the circuit over its limit more than
// `follow_up_days` with gas in it after the latest initial test.
pub fn old_work_closes_nothing(
  policy: Policy,
  capacity: Grams,
  since: Date,
  log: [(Date, Event)],
) -> Bool fails circuits.Problem {
  claim if succeeds { result }

  var circuit = Circuit(policy, capacity, since), tally = Tally(circuit)
  var latest_test = 0, has_new_leak = false
  for (date, event) in log {
    invariant circuit.policy == policy and tally.follows(circuit)
    invariant if circuit.repair?.next is some(:follow_up_test(_, _, recharge_by)) {
      tally.comes_by(recharge_by, latest_test + policy.follow_up_days) and not has_new_leak
    }

    before = circuit.standing(date)
    circuit.record(date, event)
    tally.record(date, event)
    after = circuit.standing(date)
    prove if before.repair?.next is some(:follow_up_test(_, _, recharge_by)) {
      tally.comes_by(recharge_by, latest_test + policy.follow_up_days) and not has_new_leak
    }

    prove if after.leaked_in_year > before.leaked_in_year {
      event is :added(grams) and grams > before.held
    }

    prove if after.unrepaired_rate > after.limit { circuit.leaks_over_limit(date) }

    if has_new_leak and before.repair is not none and after.repair is none { return false }

    if event is :tested(:initial, :passed) {
      latest_test = tally.days
      has_new_leak = false
    } else if after.leaked_in_year > before.leaked_in_year
        and after.unrepaired_rate > after.limit
        and tally.days - latest_test > policy.follow_up_days {
      has_new_leak = true
    }
  }

  true
}

// Once an initial test has passed after a repair's deadline, no series of entries gets a refill
// allowed more than `follow_up_days` with gas in it later, unless it closes the repair.
pub fn late_repair_runs_out(start: Circuit, tested: Date, log: [(Date, Event)], today: Date) -> Bool
    fails circuits.Problem {
  claim if succeeds { result }

  late = start.standing(tested).repair else return true
  if late.next is not :initial_test or tested <= late.deadline { return true }

  var circuit = copy start
  circuit.record(tested, :tested(:initial, :passed))
  var tally = Tally(circuit)
  for (date, event) in log {
    invariant tally.follows(circuit)
    invariant circuit.repair?.last_follow_up is some(last)
      and tally.comes_by(last, start.policy.follow_up_days)

    circuit.record(date, event)
    tally.record(date, event)
    if circuit.repair is none { return true }
  }

  circuit.standing(today).ban is not none or tally.days_before(today) <= start.policy.follow_up_days
}

// No technician sees a rate over the limit with no repair owed, or with normal inspections.
pub fn high_rate_is_never_ignored(circuit: Circuit, today: Date) -> Bool fails circuits.Problem {
  claim if succeeds { result }

  standing = circuit.standing(today)
  standing.unrepaired_rate <= standing.limit
    or (standing.repair is not none and standing.schedule.regime is not :normal)
}

// No technician sees a chronic rate on a circuit that doesn't have to be replaced.
pub fn chronic_rate_is_never_ignored(circuit: Circuit, today: Date) -> Bool fails circuits.Problem {
  claim if succeeds { result }

  standing = circuit.standing(today)
  standing.yearly_rate <= circuit.policy.chronic_percent or standing.outlook is :replace_by(_)
}

// A circuit with nothing logged is never refused gas or sent for repair, however old it gets.
pub fn new_circuit_owes_nothing(policy: Policy, capacity: Grams, since: Date, today: Date) -> Bool
    fails circuits.Problem {
  claim if since <= today { succeeds and result }

  standing = Circuit(policy, capacity, since).standing(today)
  standing.ban is none
    and standing.yearly_rate == 0
    and standing.repair is none
    and standing.schedule.regime is :normal
    and standing.outlook is :keep
}

// A test that passes, in or out of turn, never costs the firm a repair or extra inspections.
pub fn passing_starts_nothing(untouched: Circuit, kind: Test, date: Date) -> Bool
    fails circuits.Problem {
  claim if succeeds { result }

  var tested = copy untouched
  tested.record(date, :tested(kind, :passed))
  (untouched.repair is not none or tested.repair is none)
    and (untouched.schedule.regime is not :normal or tested.schedule.regime is :normal)
}

// From one day's standing to the next, a date moves by a day exactly when that day was idle and the
// date wasn't before it. Nothing else in a repair or a schedule changes.
pub fn idle_day_moves_each_date(circuit: Circuit, day: Date, next_day: Date) -> Bool
    fails circuits.Problem {
  claim if succeeds { result }

  if time.days_between(day, next_day) != 1 { return true }

  (before, after) = (circuit.standing(day), circuit.standing(next_day))
  is_idle = not circuit.is_retired
    and circuit.shut_down is some(since)
    and time.days_between(since, day) > 0
  if not is_idle {
    return after.repair == before.repair and after.schedule == before.schedule
  }

  if not moves_on(day, before.schedule.due, after.schedule.due) { return false }
  if before.schedule.regime is :extra_after_repair(end) {
    :extra_after_repair(new_end) = after.schedule.regime else return false
    if not moves_on(day, end, new_end) { return false }
  } else if after.schedule.regime != before.schedule.regime {
    return false
  }

  repair = before.repair else return after.repair is none
  moved = after.repair else return false
  last_follow_up_moves = match (repair.last_follow_up, moved.last_follow_up) {
    (some(last), some(new_last)) => moves_on(day, last, new_last)
    else => moved.last_follow_up == repair.last_follow_up
  }

  step_moves = match (repair.next, moved.next) {
    (:follow_up_test(due, tested, recharge), :follow_up_test(new_due, new_tested, new_recharge)) =>
      moves_on(day, due, new_due) and new_tested == tested and moves_on(day, recharge, new_recharge)
    else => moved.next == repair.next
  }

  moved.opened == repair.opened
    and moves_on(day, repair.deadline, moved.deadline)
    and last_follow_up_moves
    and step_moves
}

fn moves_on(idle_day: Date, date: time.Date, moved: time.Date) -> Bool {
  time.days_between(date, moved) == if time.days_between(idle_day, date) < 0 { 0 } else { 1 }
}

// Shutting down lifts no refusal, however long it lasts, and is never the reason for one.
pub fn shutting_down_lifts_no_ban(untouched: Circuit, date: Date, later: Date) -> Bool
    fails circuits.Problem {
  claim if succeeds { result }

  var emptied = copy untouched
  emptied.record(date, :shut_down)
  if emptied.standing(later).ban is none {
    untouched.standing(date).ban is none
  } else {
    untouched.standing(later).ban is not none
  }
}

// Nor is a refusal lifted by standing empty, if it began during the shutdown.
pub fn waiting_lifts_no_ban(circuit: Circuit, today: Date, later: Date) -> Bool
    fails circuits.Problem {
  claim if succeeds { result }

  time.days_between(today, later) < 0
    or circuit.standing(today).ban is none
    or circuit.standing(later).ban is not none
}

// Whatever is logged for a circuit that's shut down, or has more than half of its gas out, its
// repair stays open and its extra inspections go on.
pub fn nothing_ends_while_empty(untouched: Circuit, date: Date, event: Event, later: Date) -> Bool
    fails circuits.Problem {
  claim if succeeds { result }

  before = untouched.standing(date)
  is_empty = before.shut_down is not none or before.held > untouched.capacity - before.held
  if not is_empty { return true }

  var circuit = copy untouched
  circuit.record(date, event)
  after = circuit.standing(later)
  (before.repair is none or after.repair is not none)
    and (before.schedule.regime is :normal or after.schedule.regime is not :normal)
}

// However often a circuit is shut down and recharged, it gets no more days with gas in it than
// `repair_days` before its repair's deadline has passed.
pub fn shutdowns_buy_no_repair_days(
  start: Circuit,
  opened: Date,
  cause: Event,
  log: [(Date, Event)],
  today: Date,
) -> Bool fails circuits.Problem {
  claim if succeeds { result }

  if start.repair is not none { return true }

  var circuit = copy start
  circuit.record(opened, cause)
  if circuit.repair is none { return true }

  var tally = Tally(circuit)
  for (date, event) in log {
    invariant tally.follows(circuit)
    invariant circuit.repair is some(repair)
      and tally.comes_by(repair.deadline, start.policy.repair_days)

    circuit.record(date, event)
    tally.record(date, event)
    if circuit.repair is none { return true }
  }

  circuit.standing(today).repair is some(repair)
    and (time.days_between(today, repair.deadline) < 0
      or tally.days_before(today) <= start.policy.repair_days)
}

// Nor does it get more than it had left before its follow-up test is overdue, while that's owed.
pub fn shutdowns_buy_no_follow_up_days(start: Circuit, log: [(Date, Event)], today: Date) -> Bool
    fails circuits.Problem {
  claim if succeeds { result }

  some(:follow_up_test(first_due, _, _)) = start.repair?.next else return true
  days_left = time.days_between(start.latest, first_due)
  var circuit = copy start, tally = Tally(start)
  for (date, event) in log {
    invariant tally.follows(circuit)
    invariant circuit.repair?.next is some(:follow_up_test(due, _, _))
      and tally.comes_by(due, days_left)

    circuit.record(date, event)
    tally.record(date, event)
    if circuit.repair?.next is not some(:follow_up_test(_, _, _)) { return true }
  }

  circuit.standing(today).repair is some(repair)
    and (time.days_between(today, repair.due()) < 0 or tally.days_before(today) <= days_left)
}

// Nor before its inspection is overdue, until it's inspected with gas in it.
pub fn shutdowns_buy_no_inspection_days(start: Circuit, log: [(Date, Event)], today: Date) -> Bool
    fails circuits.Problem {
  claim if succeeds { result }

  days_left = time.days_between(start.latest, start.schedule.due)
  var circuit = copy start, tally = Tally(start)
  for (date, event) in log {
    invariant tally.follows(circuit) and tally.comes_by(circuit.schedule.due, days_left)

    if event is :tested(:inspection, _) and not tally.is_empty { return true }
    circuit.record(date, event)
    tally.record(date, event)
  }

  time.days_between(today, circuit.standing(today).schedule.due) < 0
    or tally.days_before(today) <= days_left
}

// In a circuit's whole life, extra inspections never end until it has had `quiet_days` with gas in
// it since its last repair closed.
pub fn idle_days_are_never_quiet(
  policy: Policy,
  capacity: Grams,
  since: Date,
  log: [(Date, Event)],
) -> Bool fails circuits.Problem {
  claim if succeeds { result }

  var circuit = Circuit(policy, capacity, since), tally = Tally(circuit), closed = 0
  for (date, event) in log {
    invariant circuit.policy == policy and tally.follows(circuit)
    invariant if not circuit.is_retired and circuit.schedule.regime is :extra_after_repair(end) {
      tally.days - closed + max(time.days_between(tally.latest, end), 0) >= policy.quiet_days
    }

    (was_open, was_extra) = (circuit.repair is not none, circuit.schedule.regime is not :normal)
    circuit.record(date, event)
    tally.record(date, event)
    if was_open and circuit.repair is none { closed = tally.days }
    if was_extra
        and circuit.schedule.regime is :normal
        and tally.days - closed < policy.quiet_days {
      return false
    }
  }

  true
}
