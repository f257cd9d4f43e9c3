// Compares a Circuit with a slow model, which keeps the whole log and looks back through it for
// each answer. The model calls nothing of the library's.
import time
import ./circuits { Ban, Circuit, Finding, Standing }
import ./events { Event, Outcome, Test }
import ./helpers { day, usual_policy }
import ./inspections { Regime, Schedule }
import ./policy { Policy }
import ./repairs { Repair, Step }
import ./replacement { Outlook }
import ./units { Grams, Percent }

data Line { day: Int, event: Event }

// The positions in the log at which things happened to one repair.
data Job {
  opened: Int,
  went_over: Int? = none,
  // The initial tests that passed in turn.
  initials: List<Int> = [],
  // The top-ups that called for new work, each with the follow-up date that had been missed.
  sent_back: List<(Int, time.Date)> = [],
  closed: Int? = none,
}

type Model {
  policy: Policy,
  capacity: Grams,
  log: List<Line> = [],
  // Entries are recorded on this day, and every answer is for it.
  today: Int = 0,
  // The days before today that weren't idle. The periods that a shutdown stops are counted along
  // these.
  days_with_gas: List<Int> = [],
  jobs: List<Job> = [],
  replace_by: Int? = none,
  findings: List<Finding> = [],
}

// The most whole grams that aren't over this share of the capacity.
fn Model.allowance(self, share: Percent) -> Int { @capacity * share.units / 10_000 }

fn Model.rate(self, grams: Int) -> Percent {
  rounded_down = Percent.units(grams * 10_000 / @capacity)
  if @allowance(rounded_down) == grams { rounded_down } else { rounded_down + 0.01 }
}

fn Model.is_retired(self) -> Bool { @log.any(line => line.event is :retired) }

// The day of the shutdown that's in force after this many lines.
fn Model.shut_down(self, count: Int) -> Int? {
  line = try @log[..count].last_where(line => line.event is :shut_down | :added(_))
  if line.event is :shut_down { line.day } else { none }
}

fn Model.wait(edit self, days: Int) {
  emptied = if @is_retired() { none } else { @shut_down(@log.size) }
  for number in @today..@today + days {
    if emptied is none or emptied == number { @days_with_gas.push(number) }
  }

  @today += days
}

// The last day of a period that began on `start`, if the circuit has gas from today on.
fn Model.end_of(self, start: Int, period: Int) -> Int {
  at = @days_with_gas.partition_point(number => number < start) + period
  if at < @days_with_gas.size { @days_with_gas[at] } else { @today + at - @days_with_gas.size }
}

// Gas added less gas recovered. What's written off is as if it had never been recovered.
fn Line.net(self) -> Int {
  match @event {
    :added(grams) | :written_off(grams) => grams
    :recovered(grams) => -grams
    else => 0
  }
}

// Nothing has leaked until more has gone in than came out, so leakage is the highest net so far.
fn Model.leaked(self, count: Int) -> Int {
  var net = 0, highest = 0
  for line in @log[..count] {
    net += line.net()
    highest = max(highest, net)
  }

  highest
}

fn Model.held(self) -> Int { @leaked(@log.size) - @log.sum(line => line.net()) }

fn Model.leaked_in_year(self, from: Int = 0) -> Int {
  too_old = @log.count(line => line.day <= @today - 365)
  @leaked(@log.size) - @leaked(max(too_old, from))
}

fn Model.unrepaired(self) -> Int {
  mended = @jobs.last_where(job => job.went_over is not none and job.closed is not none)
  @leaked_in_year(from: mended?.closed else 0)
}

fn Model.open_job(self) -> Job? { @jobs.first_where(job => job.closed is none) }

fn Model.deadline(self, job: Job) -> time.Date {
  var earliest: time.Date = day(@end_of(@log[job.opened].day, @policy.repair_days))
  for (_, missed) in job.sent_back {
    if missed < earliest { earliest = missed }
  }

  earliest
}

// The first initial test after the deadline gives the repair its last follow-up date.
fn Model.last_follow_up(self, job: Job) -> Int? {
  late = try job.initials.first_where(at => day(@log[at].day) > @deadline(job))
  @end_of(@log[late].day, @policy.follow_up_days)
}

// What the open repair needs, or none if the log has its work and then both tests.
fn Model.next_step(self, job: Job) -> Step? {
  lines = @log[job.opened..]
  work = lines.find_last_where(line => line.event is :repaired) else return Step.work
  since = lines[work..]
  if since.any(line => line.event is :tested(_, :failed)) { return Step.work }
  if job.sent_back.any(((at, _)) => at > job.opened + work) { return Step.work }

  initial =
    since.find_where(line => line.event is :tested(:initial, :passed)) else return Step.initial_test
  if since[initial..].any(line => line.event is :tested(:follow_up, :passed)) { return none }

  tested = since[initial].day
  recharge_by = @end_of(tested, @policy.follow_up_days)
  Step.follow_up_test(
    due: day(@last_follow_up(job) else recharge_by),
    tested: day(tested),
    recharge_by: day(recharge_by),
  )
}

fn Model.repair(self) -> Repair? {
  job = try @open_job()
  Repair {
    opened: day(@log[job.opened].day),
    deadline: @deadline(job),
    next: try @next_step(job),
    last_follow_up: @last_follow_up(job).map(last => day(last)),
  }
}

fn Model.recent_leaks(self) -> Int {
  @jobs.count(job => job.went_over is some(at) and @log[at].day > @today - @policy.repeat_days)
}

fn Model.ban(self) -> Ban? {
  if @is_retired() { return :retired }
  if @replace_by is some(deadline) and deadline < @today { return :replacement_overdue }
  repair = try @repair()
  due = if repair.next is :follow_up_test(due: date, ..) { date } else { repair.deadline }
  if due < day(@today) { :repair_overdue } else { none }
}

fn Model.schedule(self) -> Schedule {
  var is_extra = false, due = @end_of(0, @policy.inspection_days), open = false, quiet_until = 0
  for at, line in @log {
    if @jobs.any(job => job.opened == at) { open = true }
    if @jobs.any(job => job.closed == at) {
      open = false
      quiet_until = @end_of(line.day, @policy.quiet_days)
    }

    if @jobs.any(job => job.went_over == at) {
      is_extra = true
      due = min(due, @end_of(line.day, @policy.extra_inspection_days))
    }

    if line.event is :tested(:inspection, _) and @shut_down(at) is none {
      if not open and line.day >= quiet_until { is_extra = false }
      due = @end_of(
        line.day,
        if is_extra { @policy.extra_inspection_days } else { @policy.inspection_days },
      )
    }
  }

  regime: Regime = if not is_extra {
    :normal
  } else if open {
    :extra_during_repair
  } else {
    :extra_after_repair(day(quiet_until))
  }

  Schedule { regime, due: day(due) }
}

fn Model.record(edit self, event: Event) {
  at = @log.size
  if @shut_down(at) is not none and event is :tested(kind, :passed) and kind is not :initial {
    @findings.push(Finding { date: day(@today), lapse: :test_while_shut_down(kind) })
    return
  }

  if 2 * @held() > @capacity and event is :tested(kind, :passed) and kind is not :initial {
    @findings.push(Finding { date: day(@today), lapse: :test_while_gas_is_out(kind) })
    return
  }

  ban = @ban()
  owed = @repair()?.next
  @log.push(Line { day: @today, event })

  leaked = @leaked(at + 1) - @leaked(at)
  if leaked > 0 and ban is some(why) {
    @findings.push(Finding { date: day(@today), lapse: :banned_refill(leaked, why) })
  }

  if (event is :tested(:initial, :passed) and owed is not some(:initial_test))
      or (event is :tested(:follow_up, :passed) and owed is not some(:follow_up_test(..))) {
    if event is :tested(kind, _) {
      @findings.push(Finding { date: day(@today), lapse: :test_out_of_turn(kind) })
    }
  }

  is_over = leaked > 0 and @unrepaired() > @allowance(@policy.leak_limit_percent)
  if owed is none and (is_over or event is :repaired | :tested(_, :failed)) {
    @jobs.push(Job { opened: at })
  }

  if @open_job() is some(job) {
    last = @jobs.size - 1
    if is_over and job.went_over is none { @jobs[last].went_over = at }
    if event is :tested(:initial, :passed) and owed is some(:initial_test) {
      @jobs[last].initials.push(at)
    }

    if is_over and owed is some(:follow_up_test(due: missed, ..)) {
      is_old =
        job.initials.all(initial => @today > @end_of(@log[initial].day, @policy.follow_up_days))
      if is_old { @jobs[last].sent_back.push((at, missed)) }
    }

    if @next_step(job) is none { @jobs[last].closed = at }
  }

  is_repeat = @recent_leaks() >= @policy.replace_after_leaks
  is_chronic = @leaked_in_year() > @allowance(@policy.chronic_percent)
  if @replace_by is none and (is_repeat or is_chronic) {
    @replace_by = @today + @policy.replacement_days
  }
}

// Whether adding this much would open a repair or set a replacement's deadline, found by trying it.
fn Model.would_start_something(self, grams: Grams) -> Bool {
  var tried = copy self
  tried.record(:added(grams))
  tried.open_job() is not none or tried.replace_by != @replace_by
}

// Searches for the amount, so as to share none of the library's arithmetic.
fn Model.top_up(self) -> Int? {
  if @ban() is not none or @open_job() is not none { return none }

  var safe = 0, too_much = @capacity + 1
  while too_much - safe > 1 {
    middle = (safe + too_much) / 2
    if @would_start_something(middle) { too_much = middle } else { safe = middle }
  }

  safe
}

fn Model.standing(self) -> Standing {
  outlook: Outlook = match @replace_by {
    some(deadline) => :replace_by(day(deadline))
    none => if @recent_leaks() >= @policy.plan_after_leaks { :plan_replacement } else { :keep }
  }

  Standing {
    ban: @ban(),
    leaked_in_year: @leaked_in_year(),
    yearly_rate: @rate(@leaked_in_year()),
    unrepaired_rate: @rate(@unrepaired()),
    limit: @policy.leak_limit_percent,
    held: @held(),
    top_up: @top_up(),
    shut_down: @shut_down(@log.size).map(since => day(since)),
    repair: @repair(),
    schedule: @schedule(),
    outlook,
    findings: @findings,
  }
}

// These land on the limits of the policy and the circuit, and just beside them.
type Amount = one | half_limit | limit | double_limit | half_charge | all_it_holds | chronic

fn Model.grams(self, amount: Amount) -> Grams {
  limit = @allowance(@policy.leak_limit_percent)
  max(1, match amount {
    :one => 1
    :half_limit => limit / 2
    :limit => limit
    :double_limit => limit * 2
    :half_charge => @capacity / 2
    :all_it_holds => min(@allowance(125), 1_000_000_000)  // No entry has more.
    :chronic => @allowance(@policy.chronic_percent)
  })
}

type Wait =
  | day
  | two_days
  | follow_up
  | repair
  | quiet
  | nearly_a_year
  | nearly_repeat
  | replacement

fn Model.days(self, wait: Wait) -> Int {
  match wait {
    :day => 1
    :two_days => 2
    :follow_up => @policy.follow_up_days
    :repair => @policy.repair_days
    :quiet => @policy.quiet_days
    :nearly_a_year => 364
    :nearly_repeat => @policy.repeat_days - 1
    :replacement => @policy.replacement_days
  }
}

type Action =
  | wait(Wait)
  | add(Amount)
  | recover(Amount)
  | write_off(Amount)
  | work
  | check(Test, Outcome)
  | repair_and_test
  | repair_fully
  | shut_down

fn Model.events_of(self, action: Action) -> List<Event> {
  match action {
    :wait(_) => []
    :add(amount) => [:added(@grams(amount))]
    :recover(amount) => [:recovered(@grams(amount))]
    :write_off(amount) => [:written_off(@grams(amount))]
    :work => [:repaired]
    :check(kind, outcome) => [:tested(kind, outcome)]
    :repair_and_test => [:repaired, :tested(:initial, :passed)]
    :repair_fully => [:repaired, :tested(:initial, :passed), :tested(:follow_up, :passed)]
    :shut_down => [:shut_down]
  }
}

// A circuit and its model, which are given the same entries.
type Trial { circuit: Circuit, model: Model }

fn Trial.record(edit self, event: Event) {
  today = day(@model.today)
  room = @model.allowance(125) - @model.held()
  if @model.is_retired() and event is not :recovered(_) | :written_off(_) {
    expect @circuit.record(today, event) fails :already_retired
  } else if event is :shut_down and @model.shut_down(@model.log.size) is not none {
    expect @circuit.record(today, event) fails :already_shut_down(_)
  } else if event is :recovered(grams) and grams > room {
    expect @circuit.record(today, event) fails :more_than_it_holds(_)
  } else if event is :written_off(grams) and grams > @model.held() {
    expect @circuit.record(today, event) fails :more_than_is_waiting(_)
  } else if event is :added(grams) and grams > @model.allowance(125) {
    expect @circuit.record(today, event) fails :too_much_at_once(_)
  } else {
    @circuit.record(today, event)
    @model.record(event)
  }
}

fn Trial.run(edit self, actions: [Action]) {
  for action in actions {
    if action is :wait(wait) { @model.wait(@model.days(wait)) }
    for event in @model.events_of(action) { @record(event) }

    // A wait ends on a last day, so it's the next day that shows what runs out.
    var model = copy @model
    for days in [0, 1] {
      model.wait(days)
      expect @circuit.standing(day(model.today)) == model.standing()
    }
  }
}

// Retirement isn't an Action, since it would cut most runs short.
data Life { in_service: List<Action>, retired: List<Action> }

fn compare(policy: Policy, capacity: Grams, life: Life) {
  // Few repairs close in a life that's full of shutdowns, so it's also tried without them.
  for in_service in [life.in_service, life.in_service.filter(action => action is not :shut_down)] {
    var trial = Trial {
      circuit: Circuit(policy, capacity, day(0)),
      model: Model { policy, capacity },
    }

    trial.run(in_service)
    trial.record(:retired)
    trial.run(life.retired)
  }
}

test "a circuit agrees with the model after every step" (life: Life) {
  compare(usual_policy, 10_000, life)
}

// No two of these are the same, or the same as the rate's year, so none can stand in for another.
const uneven = Policy {
  leak_limit_percent: 7.25,
  repair_days: 21,
  follow_up_days: 45,
  inspection_days: 200,
  extra_inspection_days: 60,
  quiet_days: 100,
  plan_after_leaks: 1,
  replace_after_leaks: 2,
  repeat_days: 300,
  chronic_percent: 83.33,
  replacement_days: 150,
}

test "a circuit agrees with the model when every threshold differs, and rates have to be rounded" (
  life: Life,
) {
  compare(uneven, each(7, 12_345, 999_999_937), life)
}

type Hundredths = Int where 0 <= it <= 20_000
type Period = Int where 1 <= it <= 1000
type Leaks = Int where 1 <= it <= 4
type Charge = Int where 1 <= it <= 1_000_000

test "a circuit agrees with the model under generated policies" (
  shares: [Hundredths; 2],
  periods: [Period; 7],
  leaks: [Leaks; 2],
  capacity: Charge,
  life: Life,
) {
  policy = Policy {
    leak_limit_percent: Percent.units(shares[0]),
    repair_days: periods[0],
    follow_up_days: periods[1],
    inspection_days: max(periods[2], periods[3]),
    extra_inspection_days: min(periods[2], periods[3]),
    quiet_days: periods[4],
    plan_after_leaks: min(leaks[0], leaks[1]),
    replace_after_leaks: max(leaks[0], leaks[1]),
    repeat_days: periods[5],
    chronic_percent: Percent.units(shares[1]),
    replacement_days: periods[6],
  }

  compare(policy, capacity, life)
}
