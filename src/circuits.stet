// One cooling circuit: record its log an entry at a time, and ask for its standing.
pub module

part proofs/circuits

import time
import ./events { Event, Outcome, Test }
import ./gas
import ./idle { IdleDays }
import ./inspections { Schedule }
import ./policy { Policy }
import ./repairs { Repair }
import ./replacement { Outlook }
import ./units { Date, Grams, Percent, days_after, most_within, share_of }

// Far beyond any real log. Past it, a rate could overflow.
const max_grams_in_year = 100_000_000_000_000

// Why an entry or a question was rejected. Each means that the log is wrong, and not that a
// technician did something wrong.
pub type Problem =
  | too_early(earliest: Date)
  | more_than_it_holds(room: Int)
  | more_than_is_waiting(held: Size)
  | too_much_at_once(most: Size)
  | too_much_gas
  | already_retired
  | already_shut_down(since: Date)

Problem is Shown {
  fn text(self) -> Text {
    match self {
      :too_early(earliest) => "the circuit's record takes no date before {earliest}"
      :more_than_it_holds(room) =>
        "more gas was recovered than the {room} g that the circuit could hold"
      :more_than_is_waiting(held) =>
        "more gas was written off than the {held} g that was waiting to go back"
      :too_much_at_once(most) =>
        "more gas was added at once than the {most} g that the circuit can hold"
      :too_much_gas => "more than {max_grams_in_year.with_commas()} g was added in a year"
      :already_retired =>
        "the circuit is retired, so gas can only be recovered from it or written off"
      :already_shut_down(since) =>
        "the circuit was already shut down on {since}, and no gas has been added since"
    }
  }
}

// Why no new gas may be added. Putting back the circuit's own recovered gas isn't a refill.
pub type Ban = retired | replacement_overdue | repair_overdue

// Something that happened but shouldn't have. It stays in the record, since the log is of facts.
pub type Lapse =
  | banned_refill(grams: Size, Ban)
  | test_out_of_turn(Test)
  | test_while_shut_down(Test)
  | test_while_gas_is_out(Test)

pub data Finding { date: Date, lapse: Lapse }

pub type Circuit {
  pub readonly policy: Policy,
  pub readonly capacity: Grams,
  // The date of the latest entry, or else the one on which the record began.
  pub readonly latest: Date,
  // These two have their dates as of `latest`. A standing also counts the idle days since then.
  pub readonly repair: Repair? = none,
  pub readonly schedule: Schedule,
  pub readonly is_retired: Bool = false,
  // The day on which it was emptied, if no gas has been added since.
  pub readonly shut_down: Date? = none,
  // Whether the rate has gone over the limit, with no repair closed since.
  is_over_limit: Bool = false,
  gas: gas.Ledger = gas.Ledger(),
  // The leakage since the last repair that ended a spell over the limit. Each top-up drops the part
  // that's over a year old, which no rate counts, so that it can't overflow.
  unrepaired_grams: Size = 0,
  history: replacement.History = replacement.History(),
  findings: List<Finding> = [],
}
  claim if @is_over_limit { @repair is not none }
  claim if @is_over_limit { @schedule.regime is not :normal }
  claim if @schedule.regime is not :normal {
    (@schedule.regime is :extra_during_repair) == (@repair is not none)
  }
  claim if @repair is some(repair) and repair.last_follow_up is some(last) {
    repair.deadline < @latest
      and repair.deadline < last
      and time.days_between(@latest, last) <= @policy.follow_up_days
      and (repair.next is not :follow_up_test(_, _, _) or repair.due() == last)
  }
  claim if @shut_down is some(since) { since <= @latest }
  // No date is further ahead than its period, so there's always room in the calendar to move it.
  claim if @repair is some(repair) {
    time.days_between(@latest, repair.deadline) <= @policy.repair_days
  }
  claim if @repair?.next is some(:follow_up_test(due, _, recharge_by)) {
    due <= recharge_by and time.days_between(@latest, recharge_by) <= @policy.follow_up_days
  }
  claim time.days_between(@latest, @schedule.due) <= @policy.inspection_days
  claim if @schedule.regime is :extra_after_repair(end) {
    time.days_between(@latest, end) <= @policy.quiet_days
  }
  claim @gas.held * 4 <= @capacity * 5
  claim @unrepaired_grams <= max_grams_in_year
  claim every day: Date {
    if time.days_between(@latest, day) >= 0 { @gas.year_total(day) <= max_grams_in_year }
  }
  claim every day: Date {
    if time.days_between(@latest, day) >= 0 and @leaks_over_limit(day) { @is_over_limit }
  }
  claim @history.has_none_after(@latest)
  claim every day: Date {
    if time.days_between(@latest, day) >= 0 and @is_chronic(day) { @history.deadline is not none }
  }

// What the next technician needs to know. If `ban` is `:retired`, nothing is owed any more, and the
// repair, schedule and outlook are only what the circuit was left with.
pub data Standing {
  // This is none if a refill is allowed.
  ban: Ban?,
  leaked_in_year: Size,
  yearly_rate: Percent,
  // The part of the yearly rate that no repair has answered yet. This is held against the limit.
  unrepaired_rate: Percent,
  limit: Percent,
  // Recovered gas that can go back without counting as leakage.
  held: Size,
  // The most that one more `added` could have on that day, without opening a repair or setting a
  // replacement's deadline. It includes `held`, but is at most the capacity. It's none while a
  // repair is open or refills are refused.
  top_up: Size?,
  // The day on which it was emptied, if no gas has been added since. The repair and the schedule
  // are then as if it were recharged on the day that was asked for.
  shut_down: Date?,
  repair: Repair?,
  schedule: Schedule,
  outlook: Outlook,
  findings: List<Finding>,
}

// Begins the record of a circuit that's fully charged on `since`.
pub fn Circuit.new(policy: Policy, capacity: Grams, since: Date) -> Circuit {
  claim result.policy == policy and result.capacity == capacity and result.repair is none
  claim result.gas.held == 0 and every day: Date { result.gas.year_total(day) == 0 }
  claim result.latest == since and result.unrepaired_grams == 0 and not result.is_over_limit

  // It's in service and on normal inspections, with nothing against it.
  claim not result.is_retired and result.shut_down is none and result.findings.is_empty()
  claim result.history.deadline is none and result.history.leaks.is_empty()
  claim result.schedule.regime is :normal
    and time.days_between(since, result.schedule.due) == policy.inspection_days

  Circuit { policy, capacity, latest: since, schedule: Schedule(policy, since) }
}

// Records one entry. Entries come in order of date, and those of one day in the order they
// happened.
pub fn Circuit.record(edit self, date: Date, event: Event) fails Problem {
  claim never panics
  claim if fails { identical(self, old self) }
  claim fails == (old self).is_impossible(date, event)
  claim @policy == old @policy and @capacity == old @capacity
  claim if succeeds { @latest == date }

  // A shutdown lasts until any gas is added.
  claim if succeeds {
    match event {
      :shut_down => @shut_down == date
      :added(_) => @shut_down is none
      else => @shut_down == old @shut_down
    }
  }

  // Only gas beyond what was recovered is leakage, and it counts for 365 days.
  spec leaked = if event is :added(grams) { max(grams - old @gas.held, 0) } else { 0 }

  claim if succeeds {
    @gas.held == match event {
      :added(grams) => max(old @gas.held - grams, 0)
      :recovered(grams) => old @gas.held + grams
      :written_off(grams) => old @gas.held - grams
      else => old @gas.held
    }
  }

  claim every day: Date {
    if succeeds and time.days_between(date, day) >= 0 {
      @gas.year_total(day)
        == (old self).gas.year_total(day)
          + if time.days_between(date, day) < 365 { leaked } else { 0 }
    }
  }

  // Leakage is held against the limit until its repair has closed, or it's a year old.
  claim if succeeds {
    @unrepaired_grams
      == if old @is_over_limit and @repair is none {
        0
      } else if leaked > 0 {
        min(old @unrepaired_grams + leaked, @gas.year_total(date))
      } else {
        old @unrepaired_grams
      }
  }

  // Gas opens a repair exactly when it takes the rate over the limit.
  claim if succeeds {
    @is_over_limit
      == ((leaked > 0 and @leaks_over_limit(date)) or (old @is_over_limit and @repair is not none))
  }

  claim if succeeds
      and old @repair is none
      and event is :added(_) | :recovered(_) | :written_off(_) | :shut_down {
    (@repair is not none) == (leaked > 0 and @leaks_over_limit(date))
  }

  // The rules below go by the dates of that day's standing, which idle days may have moved.
  spec standing_repair = (old self).repair_on(date)
  spec standing_schedule = (old self).schedule_on(date)

  // A new repair has the firm's deadline.
  claim if old @repair is none and @repair is some(repair) {
    repair.opened == date and time.days_between(date, repair.deadline) == @policy.repair_days
  }

  // A top-up over the limit, too long after the initial test, sends an open repair back to the
  // work, by the earlier of its two dates. Nothing else moves its deadline, and other gas changes
  // nothing.
  claim if succeeds and standing_repair is some(open) and @repair is some(repair) {
    if leaked > 0
        and @leaks_over_limit(date)
        and open.next is :follow_up_test(missed, _, recharge_by)
        and date > recharge_by {
      repair.opened == open.opened
        and repair.next is :work
        and repair.deadline == if missed < open.deadline { missed } else { open.deadline }
    } else if event is :added(_) | :recovered(_) | :written_off(_) | :shut_down {
      repair == open
    } else {
      repair.opened == open.opened and repair.deadline == open.deadline
    }
  }

  // These entries move no date themselves.
  claim if succeeds
      and (event is :recovered(_) | :written_off(_) | :shut_down | :retired
        or (event is :added(_) and leaked == 0)) {
    @repair == standing_repair and @schedule == standing_schedule
  }

  // The only way to close a repair is the work, then the initial test, then the follow-up test on a
  // running circuit with at most half of its gas out. Only work, a failed test or a top-up opens
  // one.
  spec is_running = old @shut_down is none
  spec can_pass = is_running and old @gas.held * 2 <= old @capacity
  spec before = standing_repair?.next
  spec last_follow_up = standing_repair?.last_follow_up

  claim if succeeds {
    after = @repair?.next
    match event {
      :repaired => after is some(:initial_test)
      :tested(_, :failed) => after is some(:work)
      :tested(:initial, :passed) if before is some(:initial_test) => {
        after is some(:follow_up_test(due, tested, recharge_by))
          and tested == date
          and time.days_between(date, recharge_by) == @policy.follow_up_days
          and if last_follow_up is some(last) {
            due == last
          } else {
            time.days_between(date, due) == @policy.follow_up_days
          }
      }
      :tested(:follow_up, :passed) if can_pass and before is some(:follow_up_test(_, _, _)) =>
        after is none
      :added(_) => after == before or after is some(:work)
      else => after == before
    }
  }

  // The first initial test that counts after the deadline sets the last follow-up date, for good.
  claim if succeeds and @repair is some(repair) {
    is_late_test = event is :tested(:initial, :passed)
      and before is some(:initial_test)
      and date > repair.deadline
    if is_late_test and last_follow_up is none {
      repair.last_follow_up is some(last)
        and time.days_between(date, last) == @policy.follow_up_days
    } else {
      repair.last_follow_up == last_follow_up
    }
  }

  // Extra inspections start exactly when a top-up takes the rate over the limit.
  spec regime = standing_schedule.regime

  claim if succeeds and regime is :normal {
    (@schedule.regime is not :normal) == (leaked > 0 and @leaks_over_limit(date))
  }

  // They end only when one passes on such a circuit, a whole quiet period after the last repair
  // closed.
  claim if succeeds and regime is not :normal {
    (@schedule.regime is :normal)
      == (regime is :extra_after_repair(end)
        and date >= end
        and can_pass
        and event is :tested(:inspection, :passed))
  }

  claim if succeeds and @schedule.regime is :extra_after_repair(end) {
    @schedule.regime == regime
      or (regime is :extra_during_repair and time.days_between(date, end) == @policy.quiet_days)
  }

  // A running circuit's inspection sets the date of the next, unless it passes with most of the gas
  // out. A rate over the limit can bring that forward.
  spec is_inspection = (can_pass and event is :tested(:inspection, :passed))
    or (is_running and event is :tested(:inspection, :failed))

  claim if succeeds and is_inspection {
    time.days_between(date, @schedule.due)
      == if @schedule.regime is :normal {
        @policy.inspection_days
      } else {
        @policy.extra_inspection_days
      }
  }

  claim if succeeds and not is_inspection {
    if leaked > 0 and @leaks_over_limit(date) {
      time.days_between(date, @schedule.due)
        == min(time.days_between(date, standing_schedule.due), @policy.extra_inspection_days)
    } else {
      @schedule.due == standing_schedule.due
    }
  }

  // Nothing but an inspection puts off the next one.
  claim if succeeds { is_inspection or @schedule.due <= standing_schedule.due }

  // Going over the limit counts as one leak, however many refills follow under that repair.
  claim if succeeds and @history.deadline is none {
    is_new_leak = @is_over_limit and not old @is_over_limit
    @history.leaks == if is_new_leak { old @history.leaks + [date] } else { old @history.leaks }
  }

  // A replacement's deadline is set exactly when a top-up makes the rate chronic, or is one leak
  // too many. The firm then has its `replacement_days`.
  claim if succeeds and old @history.deadline is none {
    is_new_leak = @is_over_limit and not old @is_over_limit
    earlier_leaks = (old @history).leaks_within(@policy.repeat_days, date)
    (@history.deadline is not none)
      == ((leaked > 0 and @is_chronic(date))
        or (is_new_leak and earlier_leaks + 1 >= @policy.replace_after_leaks))
  }

  claim if old @history.deadline is none and @history.deadline is some(deadline) {
    time.days_between(date, deadline) == @policy.replacement_days
  }

  // Nothing moves a replacement's deadline, or brings a retired circuit back.
  claim if old @history.deadline is not none { @history.deadline == old @history.deadline }
  claim @is_retired == (old @is_retired or (succeeds and event is :retired))

  // The only lapses are new gas while refills are refused, a follow-up test or inspection that
  // passes during a shutdown or with most of the gas out, and a verification test that passes out
  // of turn. Each is listed for good.
  claim if succeeds {
    lapse = (old self).lapse_in(date, event)
    @findings == match lapse {
      some(found) => old @findings + [Finding { date, lapse: found }]
      none => old @findings
    }
  }

  @check(date, event)
  @pass_days(date)
  prove @repair == standing_repair and @schedule == standing_schedule
  match event {
    :added(grams) => @add_gas(date, grams)
    :recovered(grams) => @gas.recover(grams)
    :written_off(grams) => @gas.write_off(grams)
    :repaired => @record_work(date)
    :tested(kind, outcome) => @record_test(date, kind, outcome)
    :shut_down => @shut_down = date
    :retired => @is_retired = true
  }
}

spec fn Circuit.is_impossible(self, date: Date, event: Event) -> Bool {
  date < @latest
    or (@is_retired and event is not :recovered(_) | :written_off(_))
    or (event is :shut_down and @shut_down is not none)
    or (event is :recovered(grams) and (@gas.held + grams) * 4 > @capacity * 5)
    or (event is :written_off(grams) and grams > @gas.held)
    or (event is :added(grams) and grams * 4 > @capacity * 5)
    or (event is :added(grams) and @gas.year_total(date) + grams > max_grams_in_year)
}

spec fn Circuit.lapse_in(self, date: Date, event: Event) -> Lapse? {
  owed = @repair?.next
  match event {
    :added(grams) if grams > @gas.held => :banned_refill(grams - @gas.held, try @refusal(date))
    :tested(:follow_up, :passed) if @shut_down is not none => :test_while_shut_down(:follow_up)
    :tested(:inspection, :passed) if @shut_down is not none => :test_while_shut_down(:inspection)
    :tested(kind, :passed) if kind is :follow_up | :inspection and @gas.held * 2 > @capacity =>
      :test_while_gas_is_out(kind)
    :tested(:initial, :passed) if owed is not some(:initial_test) => :test_out_of_turn(:initial)
    :tested(:follow_up, :passed) if owed is not some(:follow_up_test(_, _, _)) =>
      :test_out_of_turn(:follow_up)
    else => none
  }
}

// Of the reasons to refuse a refill that apply, this is the one that's hardest to put right.
spec fn Circuit.refusal(self, date: Date) -> Ban? {
  replacement_is_overdue = @history.deadline is some(deadline) and date > deadline
  repair_is_overdue = @repair_on(date) is some(repair) and is_overdue(repair, date)
  match (@is_retired, replacement_is_overdue, repair_is_overdue) {
    (true, _, _) => :retired
    (false, true, _) => :replacement_overdue
    (false, false, true) => :repair_overdue
    (false, false, false) => none
  }
}

// The comparison is exact, with no rounding. A Percent's units are hundredths of a percent.
internal spec fn Circuit.leaks_over_limit(self, date: Date) -> Bool {
  min(@gas.year_total(date), @unrepaired_grams) * 10_000
    > @policy.leak_limit_percent.units * @capacity
}

spec fn Circuit.is_chronic(self, date: Date) -> Bool {
  @gas.year_total(date) * 10_000 > @policy.chronic_percent.units * @capacity
}

// An overcharged circuit holds up to a quarter more than its capacity.
fn Circuit.most_it_holds(self) -> Size { @capacity + @capacity / 4 }

fn Circuit.check(self, date: Date, event: Event) {
  if date < @latest { fail Problem.too_early(@latest) }
  if @is_retired and event is not :recovered(_) | :written_off(_) { fail Problem.already_retired }
  if event is :shut_down and @shut_down is some(since) { fail Problem.already_shut_down(since) }

  prove time.days_between(@latest, date) >= 0
  prove @gas.year_total(date) <= max_grams_in_year

  // A slip of the pen here would hide that much leakage later.
  room = @most_it_holds() - @gas.held
  if event is :recovered(grams) and grams > room { fail Problem.more_than_it_holds(room) }
  if event is :written_off(grams) and grams > @gas.held {
    fail Problem.more_than_is_waiting(@gas.held)
  }

  if event is :added(grams) and grams > @most_it_holds() {
    fail Problem.too_much_at_once(@most_it_holds())
  }

  if event is :added(grams) and @gas.leaked_in_year(date) + grams > max_grams_in_year {
    fail Problem.too_much_gas
  }
}

// The idle days that are over by `today`, and that the stored dates don't allow for yet. A retired
// circuit owes nothing, so its dates stay as they were left.
fn Circuit.idle_days(self, today: Date) -> IdleDays? {
  since = try @shut_down

  // The stored dates allow for the days before `latest`, so that's the first one left to count. But
  // if the shutdown began on it, it had gas for part of the day and isn't idle.
  had_gas_on_latest = since == @latest
  first: time.Date = if had_gas_on_latest { days_after(@latest, 1) } else { @latest }
  if first < today and not @is_retired { IdleDays { first, until: today } } else { none }
}

// Whether a stored `date` has become `moved` by `today`.
spec fn Circuit.moves(self, date: time.Date, moved: time.Date, today: Date) -> Bool {
  not_idle = if @shut_down == @latest { 1 } else { 0 }
  is_stopped =
    @shut_down is not none and not @is_retired and time.days_between(@latest, date) >= not_idle
  time.days_between(date, moved)
    == if is_stopped { max(time.days_between(@latest, today) - not_idle, 0) } else { 0 }
}

fn Circuit.repair_on(self, today: Date) -> Repair? {
  claim never panics
  claim (result is none) == (@repair is none)
  claim if @repair is some(before) and result is some(after) {
    after.opened == before.opened
      and @moves(before.deadline, after.deadline, today)
      and if before.next is :follow_up_test(due, tested, recharge_by) {
        after.next is :follow_up_test(new_due, new_tested, new_recharge_by)
          and @moves(due, new_due, today)
          and new_tested == tested
          and @moves(recharge_by, new_recharge_by, today)
      } else {
        after.next == before.next
      }
      and if before.last_follow_up is some(last) {
        after.last_follow_up is some(new_last) and @moves(last, new_last, today)
      } else {
        after.last_follow_up is none
      }
  }

  idle = @idle_days(today) else return @repair
  @repair?.postponed(idle)
}

fn Circuit.schedule_on(self, today: Date) -> Schedule {
  claim never panics
  claim @moves(@schedule.due, result.due, today)
  claim if @schedule.regime is :extra_after_repair(end) {
    result.regime is :extra_after_repair(new_end) and @moves(end, new_end, today)
  } else {
    result.regime == @schedule.regime
  }

  idle = @idle_days(today) else return @schedule
  @schedule.postponed(idle)
}

fn Circuit.pass_days(edit self, today: Date) {
  proved require today >= @latest

  claim identical(self, Circuit {
    ..old self,
    latest: today,
    repair: (old self).repair_on(today),
    schedule: (old self).schedule_on(today),
  })

  (repair, schedule) = (@repair_on(today), @schedule_on(today))
  @repair = repair
  @schedule = schedule
  @latest = today
}

fn Circuit.add_gas(edit self, date: Date, grams: Grams) {
  proved require date == @latest and @gas.year_total(date) + grams <= max_grams_in_year

  claim never panics

  @shut_down = none
  ban = @ban(date)
  leaked = @gas.add(date, grams)
  if leaked == 0 { return }

  if ban is some(reason) {
    @findings.push(Finding { date, lapse: :banned_refill(leaked, reason) })
  }

  leaked_in_year = @gas.leaked_in_year(date)
  @unrepaired_grams = unrepaired_in_year(leaked_in_year, @unrepaired_grams + leaked)
  @history.record_rate(@policy, date, share_of(@capacity, leaked_in_year))
  if share_of(@capacity, @unrepaired_grams) > @policy.leak_limit_percent {
    if not @is_over_limit { @history.record_leak(@policy, date) }
    @repair = repairs.after_high_rate(@repair, @policy, date)
    @is_over_limit = true
    @schedule.start_extra(@policy, date)
  }
}

fn Circuit.record_work(edit self, date: Date) {
  proved require date == @latest

  @repair = repairs.after_work(@repair, @policy, date)
  @schedule.follow_repair(@policy, date, is_open: true)
}

fn Circuit.record_test(edit self, date: Date, kind: Test, outcome: Outcome) {
  proved require date == @latest

  if outcome is :passed and @lapse_of_pass(kind) is some(lapse) {
    @findings.push(Finding { date, lapse })
    return
  }

  @update_repair(date, kind, outcome)
  if kind is :inspection and @shut_down is none { @schedule.inspect(@policy, date, outcome) }
}

// Why a test that passes now doesn't count, or none if it does.
fn Circuit.lapse_of_pass(self, kind: Test) -> Lapse? {
  // An empty circuit can't show that it doesn't leak in normal running.
  if kind is :follow_up | :inspection {
    if @shut_down is not none { return :test_while_shut_down(kind) }
    if @is_most_gas_out() { return :test_while_gas_is_out(kind) }
  }

  // An inspection is no step of a repair, so it's never out of turn.
  is_in_turn = kind is :inspection or (@repair is some(repair) and repair.is_waiting_for(kind))
  if is_in_turn { none } else { :test_out_of_turn(kind) }
}

// With over half of its capacity waiting to go back, a circuit isn't running normally, even if
// nobody logged a shutdown.
fn Circuit.is_most_gas_out(self) -> Bool { @gas.held > @capacity / 2 }

// A test may open, advance or close a repair. The quiet period and the count of leakage follow it.
fn Circuit.update_repair(edit self, date: Date, kind: Test, outcome: Outcome) {
  proved require date == @latest

  @repair = repairs.after_test(@repair, @policy, date, kind, outcome)
  @schedule.follow_repair(@policy, date, is_open: @repair is not none)

  // Only the repair of a high rate restarts the count, or a series of small ones could hide any
  // leak.
  if @repair is none and @is_over_limit {
    @is_over_limit = false
    @unrepaired_grams = 0
  }
}

// The leakage that's held against the limit: what's in the last year, and came after the last
// repair of a high rate.
fn unrepaired_in_year(leaked_in_year: Size, leaked_since_repair: Size) -> Size {
  // Both are the leakage since some moment, so the smaller is the one since the later moment.
  min(leaked_in_year, leaked_since_repair)
}

fn Circuit.ban(self, today: Date) -> Ban? {
  if @is_retired { return :retired }
  if @history.deadline is some(deadline) and today > deadline { return :replacement_overdue }
  if @repair_on(today) is some(repair) and today > repair.due() { return :repair_overdue }
  none
}

spec fn is_overdue(repair: Repair, today: Date) -> Bool {
  if repair.next is :follow_up_test(due, _, _) { today > due } else { today > repair.deadline }
}

fn Circuit.top_up(self, today: Date, leaked_in_year: Size) -> Size? {
  proved require time.days_between(@latest, today) >= 0, leaked_in_year == @gas.year_total(today)

  claim never panics

  if @repair is not none or @ban(today) is not none { return none }

  unrepaired = unrepaired_in_year(leaked_in_year, @unrepaired_grams)
  var new_gas = most_within(@capacity, @policy.leak_limit_percent) - unrepaired
  if @history.deadline is none {
    new_gas = min(new_gas, most_within(@capacity, @policy.chronic_percent) - leaked_in_year)
  }

  Size(min(@gas.held + new_gas, @capacity))
}

// Returns the standing on `today`, which can't be before the latest entry.
pub fn Circuit.standing(self, today: Date) -> Standing fails Problem {
  claim never panics
  claim fails == (today < @latest)
  claim if succeeds {
    result.leaked_in_year == @gas.year_total(today)
      and result.yearly_rate == share_of(@capacity, result.leaked_in_year)
      and result.unrepaired_rate
        == share_of(@capacity, min(result.leaked_in_year, @unrepaired_grams))
      and result.limit == @policy.leak_limit_percent
      and result.held == @gas.held
      and result.top_up == @top_up(today, result.leaked_in_year)
      and result.shut_down == @shut_down
      and result.repair == @repair_on(today)
      and result.schedule == @schedule_on(today)
      and result.findings == @findings
      and result.ban == @refusal(today)
  }

  // Only idle days since the latest entry move a date. proved.stet says how far each one does.
  claim if succeeds and (@shut_down is none or today == @latest) {
    result.repair == @repair and result.schedule == @schedule
  }

  // A refill is allowed exactly when the circuit is in service and nothing is overdue.
  claim if succeeds {
    (result.ban is none)
      == not (@is_retired
        or (@history.deadline is some(deadline) and today > deadline)
        or (result.repair is some(repair) and is_overdue(repair, today)))
  }

  claim if succeeds and @history.deadline is some(deadline) {
    result.outlook == :replace_by(deadline)
  }

  claim if succeeds and @history.deadline is none {
    if @history.leaks_within(@policy.repeat_days, today) >= @policy.plan_after_leaks {
      result.outlook is :plan_replacement
    } else {
      result.outlook is :keep
    }
  }

  if today < @latest { fail Problem.too_early(@latest) }

  leaked_in_year = @gas.leaked_in_year(today)
  Standing {
    ban: @ban(today),
    leaked_in_year,
    yearly_rate: share_of(@capacity, leaked_in_year),
    unrepaired_rate: share_of(@capacity, unrepaired_in_year(leaked_in_year, @unrepaired_grams)),
    limit: @policy.leak_limit_percent,
    held: @gas.held,
    top_up: @top_up(today, leaked_in_year),
    shut_down: @shut_down,
    repair: @repair_on(today),
    schedule: @schedule_on(today),
    outlook: @history.outlook(@policy, today),
    findings: @findings,
  }
}
