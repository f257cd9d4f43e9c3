// Compares a Circuit with a slow model, which keeps the whole log and looks back through it for
// each answer. The model has the test firm's numbers written out, and calls nothing of the
// library's.
import ./circuits { Ban, Circuit, Finding, Standing }
import ./events { Event, Outcome, Test }
import ./helpers { day, firm }
import ./inspections { Regime, Schedule }
import ./repairs { Repair, Step }
import ./replacement { Outlook }
import ./units

const capacity = 10_000

data Line { day: Int, event: Event }

// The positions in the log at which a repair opened, went over the limit and closed.
data Job { opened: Int, went_over: Int? = none, closed: Int? = none }

type Model {
  log: List<Line> = [],
  jobs: List<Job> = [],
  replace_by: Int? = none,
  findings: List<Finding> = [],
}

// Gas added less gas recovered, in the first `count` lines.
fn Model.net(self, count: Int) -> Int {
  @log[..count].sum(line => match line.event {
    :added(grams) => grams
    :recovered(grams) => -grams
    else => 0
  })
}

// Nothing has leaked until more has gone in than came out, so leakage is the highest net so far.
fn Model.leaked(self, count: Int) -> Int {
  var highest = 0
  for end in 0..=count { highest = max(highest, @net(end)) }
  highest
}

fn Model.held(self) -> Int { @leaked(@log.size) - @net(@log.size) }

fn Model.leaked_in_year(self, today: Int, from: Int = 0) -> Int {
  too_old = @log.count(line => line.day <= today - 365)
  @leaked(@log.size) - @leaked(max(too_old, from))
}

fn Model.unrepaired(self, today: Int) -> Int {
  mended = @jobs.last_where(job => job.went_over is not none and job.closed is not none)
  @leaked_in_year(today, from: mended?.closed else 0)
}

fn Model.open_job(self) -> Job? { @jobs.first_where(job => job.closed is none) }

// What the open repair needs, or none if the log has its work and then both tests.
fn Model.next_step(self, job: Job) -> Step? {
  lines = @log[job.opened..]
  work = lines.find_last_where(line => line.event is :repaired) else return Step.work
  since = lines[work..]
  if since.any(line => line.event is :tested(_, :failed)) { return Step.work }

  initial =
    since.find_where(line => line.event is :tested(:initial, :passed)) else return Step.initial_test
  if since[initial..].any(line => line.event is :tested(:follow_up, :passed)) { return none }
  Step.follow_up_test(day(since[initial].day + 10))
}

fn Model.repair(self) -> Repair? {
  job = try @open_job()
  opened = @log[job.opened].day
  Repair { opened: day(opened), deadline: day(opened + 30), next: try @next_step(job) }
}

fn Model.recent_leaks(self, today: Int) -> Int {
  @jobs.count(job => job.went_over is some(at) and @log[at].day > today - 730)
}

fn Model.ban(self, today: Int) -> Ban? {
  if @replace_by is some(deadline) and deadline < today { return :replacement_overdue }
  repair = try @repair()
  due = if repair.next is :follow_up_test(date) { date } else { repair.deadline }
  if due < day(today) { :repair_overdue } else { none }
}

fn Model.schedule(self) -> Schedule {
  var is_extra = false, due = 365, open = false, quiet_until = 0
  for at, line in @log {
    if @jobs.any(job => job.opened == at) { open = true }
    if @jobs.any(job => job.closed == at) {
      open = false
      quiet_until = line.day + 180
    }

    if @jobs.any(job => job.went_over == at) {
      is_extra = true
      due = min(due, line.day + 90)
    }

    if line.event is :tested(:inspection, _) {
      if not open and line.day >= quiet_until { is_extra = false }
      due = line.day + if is_extra { 90 } else { 365 }
    }
  }

  regime: Regime = if not is_extra {
    :normal
  } else if open {
    :extra_during_repair
  } else {
    :extra_after_repair(day(quiet_until))
  }

  Schedule { regime, due: day(due) }
}

fn Model.record(edit self, today: Int, event: Event) {
  at = @log.size
  ban = @ban(today)
  owed = @repair()?.next
  @log.push(Line { day: today, event })

  leaked = @leaked(at + 1) - @leaked(at)
  if leaked > 0 and ban is some(why) {
    @findings.push(Finding { date: day(today), lapse: :banned_refill(leaked, why) })
  }

  if (event is :tested(:initial, :passed) and owed is not some(:initial_test))
      or (event is :tested(:follow_up, :passed) and owed is not some(:follow_up_test(_))) {
    if event is :tested(kind, _) {
      @findings.push(Finding { date: day(today), lapse: :test_out_of_turn(kind) })
    }
  }

  is_over = leaked > 0 and @unrepaired(today) > 1000
  if owed is none and (is_over or event is :repaired | :tested(_, :failed)) {
    @jobs.push(Job { opened: at })
  }

  if @open_job() is some(job) {
    last = @jobs.size - 1
    if is_over and job.went_over is none { @jobs[last].went_over = at }
    if @next_step(job) is none { @jobs[last].closed = at }
  }

  if @replace_by is none and (@recent_leaks(today) >= 3 or @leaked_in_year(today) > 12_500) {
    @replace_by = today + 365
  }
}

fn Model.standing(self, today: Int) -> Standing {
  outlook: Outlook = match @replace_by {
    some(deadline) => :replace_by(day(deadline))
    none => if @recent_leaks(today) >= 2 { :plan_replacement } else { :keep }
  }

  // A gram is a hundredth of a percent of this circuit.
  Standing {
    ban: @ban(today),
    leaked_in_year: @leaked_in_year(today),
    yearly_rate: units.Percent.units(@leaked_in_year(today)),
    unrepaired_rate: units.Percent.units(@unrepaired(today)),
    limit: 10,
    held: @held(),
    repair: @repair(),
    schedule: @schedule(),
    outlook,
    findings: @findings,
  }
}

// These land on the policy's limits, and just beside them.
table Amount   | grams: units.Grams {
  one          | 1
  half_limit   | 500
  limit        | 1000
  double_limit | 2000
  half_charge  | 5000
}

table Wait      | days: Int {
  day           | 1
  follow_up     | 10
  repair        | 30
  quiet         | 180
  nearly_a_year | 364
}

type Action =
  | wait(Wait)
  | add(Amount)
  | recover(Amount)
  | work
  | check(Test, Outcome)
  | repair_fully

fn events_of(action: Action) -> List<Event> {
  match action {
    :wait(_) => []
    :add(amount) => [:added(amount.grams)]
    :recover(amount) => [:recovered(amount.grams)]
    :work => [:repaired]
    :check(kind, outcome) => [:tested(kind, outcome)]
    :repair_fully => [:repaired, :tested(:initial, :passed), :tested(:follow_up, :passed)]
  }
}

test "a circuit agrees with the model after every step" (actions: List<Action>) {
  var circuit = Circuit(firm, capacity, day(0)), model = Model {}, today = 0
  for action in actions {
    if action is :wait(wait) { today += wait.days }
    for event in events_of(action) {
      if event is :recovered(grams) and model.held() + grams > capacity {
        expect circuit.record(day(today), event) fails :more_than_it_holds(_)
        continue
      }

      circuit.record(day(today), event)
      model.record(today, event)
    }

    expect circuit.standing(day(today)) == model.standing(today)
  }
}
