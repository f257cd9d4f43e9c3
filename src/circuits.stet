// One cooling circuit: record its log an entry at a time, and ask for its standing. The rules that
// its claims name are in circuit_rules.stet.
pub module

part circuit_rules, proofs/circuits

import time
import ./events { Event, Outcome, Test }
import ./gas
import ./idle { IdleDays }
import ./inspections { Schedule }
import ./policy { Policy }
import ./repairs { Repair }
import ./replacement { Outlook }
import ./units { Date, Grams, Percent, days_after, most_within, share_of }

// Far beyond any real log. Past it, a rate could overflow.
const max_grams_in_year = 100_000_000_000_000

// Why an entry or a question was rejected. Each means that the log is wrong, and not that a
// technician did something wrong.
pub type Problem =
  | too_early(earliest: Date)
  | more_than_it_holds(room: Int)
  | more_than_is_waiting(held: Size)
  | too_much_at_once(most: Size)
  | too_much_gas
  | already_retired
  | already_shut_down(since: Date)

Problem is Shown {
  fn text(self) -> Text {
    match self {
      :too_early(earliest) => "the circuit's record takes no date before {earliest}"
      :more_than_it_holds(room) =>
        "more gas was recovered than the {room} g that the circuit could hold"
      :more_than_is_waiting(held) =>
        "more gas was written off than the {held} g that was waiting to go back"
      :too_much_at_once(most) =>
        "more gas was added at once than the {most} g that the circuit can hold"
      :too_much_gas => "more than {max_grams_in_year.with_commas()} g was added in a year"
      :already_retired =>
        "the circuit is retired, so gas can only be recovered from it or written off"
      :already_shut_down(since) =>
        "the circuit was already shut down on {since}, and no gas has been added since"
    }
  }
}

// Why no new gas may be added. Putting back the circuit's own recovered gas isn't a refill.
pub type Ban = retired | replacement_overdue | repair_overdue

// Something that happened but shouldn't have. It stays in the record, since the log is of facts.
pub type Lapse =
  | banned_refill(grams: Size, Ban)
  | test_out_of_turn(Test)
  | test_while_shut_down(Test)
  | test_while_gas_is_out(Test)

pub data Finding { date: Date, lapse: Lapse }

pub type Circuit {
  pub readonly policy: Policy,
  pub readonly capacity: Grams,
  // The date of the latest entry, or else the one on which the record began.
  pub readonly latest: Date,
  // These two have their dates as of `latest`. A standing also counts the idle days since then.
  pub readonly repair: Repair? = none,
  pub readonly schedule: Schedule,
  pub readonly is_retired: Bool = false,
  // The day on which it was emptied, if no gas has been added since.
  pub readonly shut_down: Date? = none,
  // Whether the rate has gone over the limit, with no repair closed since.
  is_over_limit: Bool = false,
  gas: gas.Ledger = gas.Ledger(),
  // The leakage since the last repair that ended a spell over the limit. Each top-up drops the part
  // that's over a year old, which no rate counts, so that it can't overflow.
  unrepaired_grams: Size = 0,
  history: replacement.History = replacement.History(),
  findings: List<Finding> = [],
}
  // The repair and the schedule agree with the rate, and with each other.
  claim if @is_over_limit { @repair is not none }
  claim if @is_over_limit { @schedule.regime is not :normal }
  claim if @schedule.regime is not :normal {
    (@schedule.regime is :extra_during_repair) == (@repair is not none)
  }
  // Only a late repair has a last follow-up date, and its follow-up test is due then.
  claim if @repair is some(repair) and repair.last_follow_up is some(last) {
    repair.deadline < @latest
      and repair.deadline < last
      and time.days_between(@latest, last) <= @policy.follow_up_days
      and (repair.next is not :follow_up_test(..) or repair.due() == last)
  }
  // Nothing has happened since the latest entry.
  claim if @shut_down is some(since) { since <= @latest }
  claim @history.has_none_after(@latest)
  // No date is further ahead than its period, so there's always room in the calendar to move it.
  claim if @repair is some(repair) {
    time.days_between(@latest, repair.deadline) <= @policy.repair_days
  }
  claim if @repair?.next is some(:follow_up_test(due: due, .., recharge_by: recharge_by)) {
    due <= recharge_by and time.days_between(@latest, recharge_by) <= @policy.follow_up_days
  }
  claim time.days_between(@latest, @schedule.due) <= @policy.inspection_days
  claim if @schedule.regime is :extra_after_repair(end) {
    time.days_between(@latest, end) <= @policy.quiet_days
  }
  // The amounts stay within their limits.
  claim @gas.held * 4 <= @capacity * 5
  claim @unrepaired_grams <= max_grams_in_year
  claim every day: Date {
    if time.days_between(@latest, day) >= 0 { @gas.year_total(day) <= max_grams_in_year }
  }
  // Waiting never brings a high or chronic rate that no entry has acted on.
  claim every day: Date {
    if time.days_between(@latest, day) >= 0 and @leaks_over_limit(day) { @is_over_limit }
  }
  claim every day: Date {
    if time.days_between(@latest, day) >= 0 and @is_chronic(day) { @history.deadline is not none }
  }

// What the next technician needs to know. If `ban` is `:retired`, nothing is owed any more, and the
// repair, schedule and outlook are only what the circuit was left with.
pub data Standing {
  // This is none if a refill is allowed.
  ban: Ban?,
  leaked_in_year: Size,
  yearly_rate: Percent,
  // The part of the yearly rate that no repair has answered yet. This is held against the limit.
  unrepaired_rate: Percent,
  limit: Percent,
  // Recovered gas that can go back without counting as leakage.
  held: Size,
  // The most that one more `added` could have on that day, without opening a repair or setting a
  // replacement's deadline. It includes `held`, but is at most the capacity. It's none while a
  // repair is open or refills are refused.
  top_up: Size?,
  // The day on which it was emptied, if no gas has been added since. The repair and the schedule
  // are then as if it were recharged on the day that was asked for.
  shut_down: Date?,
  repair: Repair?,
  schedule: Schedule,
  outlook: Outlook,
  findings: List<Finding>,
}

// Begins the record of a circuit that's fully charged on `since`.
pub fn Circuit.new(policy: Policy, capacity: Grams, since: Date) -> Circuit {
  claim result.policy == policy and result.capacity == capacity and result.repair is none
  claim result.gas.held == 0 and every day: Date { result.gas.year_total(day) == 0 }
  claim result.latest == since and result.unrepaired_grams == 0 and not result.is_over_limit

  // It's in service and on normal inspections, with nothing against it.
  claim not result.is_retired and result.shut_down is none and result.findings.is_empty()
  claim result.history.deadline is none and result.history.leaks.is_empty()
  claim result.schedule.regime is :normal
    and time.days_between(since, result.schedule.due) == policy.inspection_days

  Circuit { policy, capacity, latest: since, schedule: Schedule(policy, since) }
}

// Records one entry. Entries come in order of date, and those of one day in the order they
// happened.
pub fn Circuit.record(edit self, date: Date, event: Event) fails Problem {
  claim never panics
  claim if fails { identical(self, old self) }
  claim fails == (old self).is_impossible(date, event)
  claim @policy == old @policy and @capacity == old @capacity
  claim if succeeds { @latest == date }
  claim if succeeds { @follows_service_rules(old self, date, event) }
  claim if succeeds { @follows_gas_rules(old self, date, event) }
  claim if succeeds { @follows_limit_rules(old self, date, event) }
  claim if succeeds { @follows_deadline_rules(old self, date, event) }
  claim if succeeds { @follows_step_rules(old self, date, event) }
  claim if succeeds { @follows_regime_rules(old self, date, event) }
  claim if succeeds { @follows_inspection_rules(old self, date, event) }
  claim if succeeds { @follows_leak_count_rules(old self, date) }
  claim if succeeds { @follows_replacement_rules(old self, date, event) }
  claim if succeeds { @follows_lapse_rules(old self, date, event) }

  @check(date, event)
  @pass_days(date)
  match event {
    :added(grams) => @add_gas(date, grams)
    :recovered(grams) => @gas.recover(grams)
    :written_off(grams) => @gas.write_off(grams)
    :repaired => @record_work(date)
    :tested(kind, outcome) => @record_test(date, kind, outcome)
    :shut_down => @shut_down = date
    :retired => @is_retired = true
  }
}

// Returns the standing on `today`, which can't be before the latest entry.
pub fn Circuit.standing(self, today: Date) -> Standing fails Problem {
  claim never panics
  claim fails == (today < @latest)
  claim if succeeds { @is_shown_by(result, today) }
  claim if succeeds { @follows_refill_rules(result, today) }
  claim if succeeds { @follows_outlook_rules(result, today) }

  if today < @latest { fail Problem.too_early(@latest) }

  leaked_in_year = @gas.leaked_in_year(today)
  Standing {
    ban: @ban(today),
    leaked_in_year,
    yearly_rate: share_of(@capacity, leaked_in_year),
    unrepaired_rate: share_of(@capacity, unrepaired_in_year(leaked_in_year, @unrepaired_grams)),
    limit: @policy.leak_limit_percent,
    held: @gas.held,
    top_up: @top_up(today, leaked_in_year),
    shut_down: @shut_down,
    repair: @repair_on(today),
    schedule: @schedule_on(today),
    outlook: @history.outlook(@policy, today),
    findings: @findings,
  }
}

// Recording an entry.

fn Circuit.check(self, date: Date, event: Event) {
  if date < @latest { fail Problem.too_early(@latest) }
  if @is_retired and event is not :recovered(_) | :written_off(_) { fail Problem.already_retired }
  if event is :shut_down and @shut_down is some(since) { fail Problem.already_shut_down(since) }

  prove time.days_between(@latest, date) >= 0
  prove @gas.year_total(date) <= max_grams_in_year

  // A slip of the pen here would hide that much leakage later.
  room = @most_it_holds() - @gas.held
  if event is :recovered(grams) and grams > room { fail Problem.more_than_it_holds(room) }
  if event is :written_off(grams) and grams > @gas.held {
    fail Problem.more_than_is_waiting(@gas.held)
  }

  if event is :added(grams) and grams > @most_it_holds() {
    fail Problem.too_much_at_once(@most_it_holds())
  }

  if event is :added(grams) and @gas.leaked_in_year(date) + grams > max_grams_in_year {
    fail Problem.too_much_gas
  }
}

// An overcharged circuit holds up to a quarter more than its capacity.
fn Circuit.most_it_holds(self) -> Size { @capacity + @capacity / 4 }

fn Circuit.add_gas(edit self, date: Date, grams: Grams) {
  proved require date == @latest and @gas.year_total(date) + grams <= max_grams_in_year

  claim never panics

  @shut_down = none
  ban = @ban(date)
  leaked = @gas.add(date, grams)
  if leaked == 0 { return }

  if ban is some(reason) {
    @findings.push(Finding { date, lapse: :banned_refill(leaked, reason) })
  }

  leaked_in_year = @gas.leaked_in_year(date)
  @unrepaired_grams = unrepaired_in_year(leaked_in_year, @unrepaired_grams + leaked)

  // The rounded rates compare as the exact ones do. Without these steps, proving `record` takes
  // minutes.
  prove (share_of(@capacity, @unrepaired_grams) > @policy.leak_limit_percent)
    == @leaks_over_limit(date)
  prove (share_of(@capacity, leaked_in_year) > @policy.chronic_percent) == @is_chronic(date)

  @history.record_rate(@policy, date, share_of(@capacity, leaked_in_year))
  if share_of(@capacity, @unrepaired_grams) > @policy.leak_limit_percent {
    if not @is_over_limit { @history.record_leak(@policy, date) }
    @repair = repairs.after_high_rate(@repair, @policy, date)
    @is_over_limit = true
    @schedule.start_extra(@policy, date)
  }
}

fn Circuit.record_work(edit self, date: Date) {
  proved require date == @latest

  @repair = repairs.after_work(@repair, @policy, date)
  @schedule.follow_repair(@policy, date, is_open: true)
}

fn Circuit.record_test(edit self, date: Date, kind: Test, outcome: Outcome) {
  proved require date == @latest

  if outcome is :passed and @lapse_of_pass(kind) is some(lapse) {
    @findings.push(Finding { date, lapse })
    return
  }

  @update_repair(date, kind, outcome)
  if kind is :inspection and @shut_down is none { @schedule.inspect(@policy, date, outcome) }
}

// Why a test that passes now doesn't count, or none if it does.
fn Circuit.lapse_of_pass(self, kind: Test) -> Lapse? {
  // An empty circuit can't show that it doesn't leak in normal running.
  if kind is :follow_up | :inspection {
    if @shut_down is not none { return :test_while_shut_down(kind) }
    if @is_most_gas_out() { return :test_while_gas_is_out(kind) }
  }

  // An inspection is no step of a repair, so it's never out of turn.
  is_in_turn = kind is :inspection or (@repair is some(repair) and repair.is_waiting_for(kind))
  if is_in_turn { none } else { :test_out_of_turn(kind) }
}

// With over half of its capacity waiting to go back, a circuit isn't running normally, even if
// nobody logged a shutdown.
fn Circuit.is_most_gas_out(self) -> Bool { @gas.held > @capacity / 2 }

// A test may open, advance or close a repair. The quiet period and the count of leakage follow it.
fn Circuit.update_repair(edit self, date: Date, kind: Test, outcome: Outcome) {
  proved require date == @latest

  @repair = repairs.after_test(@repair, @policy, date, kind, outcome)
  @schedule.follow_repair(@policy, date, is_open: @repair is not none)

  // Only the repair of a high rate restarts the count, or a series of small ones could hide any
  // leak.
  if @repair is none and @is_over_limit {
    @is_over_limit = false
    @unrepaired_grams = 0
  }
}

// What a standing shows. Recording an entry goes by some of these too.

// The leakage that's held against the limit: what's in the last year, and came after the last
// repair of a high rate.
fn unrepaired_in_year(leaked_in_year: Size, leaked_since_repair: Size) -> Size {
  // Both are the leakage since some moment, so the smaller is the one since the later moment.
  min(leaked_in_year, leaked_since_repair)
}

fn Circuit.ban(self, today: Date) -> Ban? {
  if @is_retired { return :retired }
  if @history.deadline is some(deadline) and today > deadline { return :replacement_overdue }
  if @repair_on(today) is some(repair) and today > repair.due() { return :repair_overdue }
  none
}

fn Circuit.top_up(self, today: Date, leaked_in_year: Size) -> Size? {
  proved require time.days_between(@latest, today) >= 0, leaked_in_year == @gas.year_total(today)

  claim never panics

  if @repair is not none or @ban(today) is not none { return none }

  unrepaired = unrepaired_in_year(leaked_in_year, @unrepaired_grams)
  var new_gas = most_within(@capacity, @policy.leak_limit_percent) - unrepaired
  if @history.deadline is none {
    new_gas = min(new_gas, most_within(@capacity, @policy.chronic_percent) - leaked_in_year)
  }

  Size(min(@gas.held + new_gas, @capacity))
}

// Moving the dates past idle days.

// The idle days that are over by `today`, and that the stored dates don't allow for yet. A retired
// circuit owes nothing, so its dates stay as they were left.
fn Circuit.idle_days(self, today: Date) -> IdleDays? {
  since = try @shut_down

  // The stored dates allow for the days before `latest`, so that's the first one left to count. But
  // if the shutdown began on it, it had gas for part of the day and isn't idle.
  had_gas_on_latest = since == @latest
  first: time.Date = if had_gas_on_latest { days_after(@latest, 1) } else { @latest }
  if first < today and not @is_retired { IdleDays { first, until: today } } else { none }
}

fn Circuit.repair_on(self, today: Date) -> Repair? {
  claim never panics
  claim (result is none) == (@repair is none)
  claim if @repair is some(before) and result is some(after) { @moves_repair(before, after, today) }

  idle = @idle_days(today) else return @repair
  @repair?.postponed(idle)
}

fn Circuit.schedule_on(self, today: Date) -> Schedule {
  claim never panics
  claim @moves_schedule(@schedule, result, today)

  idle = @idle_days(today) else return @schedule
  @schedule.postponed(idle)
}

fn Circuit.pass_days(edit self, today: Date) {
  proved require today >= @latest

  claim identical(self, Circuit {
    ..old self,
    latest: today,
    repair: (old self).repair_on(today),
    schedule: (old self).schedule_on(today),
  })

  (repair, schedule) = (@repair_on(today), @schedule_on(today))
  @repair = repair
  @schedule = schedule
  @latest = today
}
