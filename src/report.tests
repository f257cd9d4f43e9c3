import ./circuits { Circuit }
import ./events { Event }
import ./helpers { circuit_after, day, usual_policy }

fn report_on(today: Int, log: [(Int, Event)]) -> Text {
  describe("north", circuit_after(log).standing(day(today)), day(today))
}

test "a neglected circuit" {
  log: List<(Int, Event)> = [
    (0, :added(2000)),
    (40, :added(11_000)),
    (41, :tested(:follow_up, :passed)),
    (42, :recovered(1500)),
  ]
  expect report_on(91, log) == """
    north
      Refill      refused: its repair is overdue
      Leak rate   130.00% a year (13,000 g), limit 10.00%
      Recovered   1,500 g hasn't been put back
      Owed        repair and initial test, OVERDUE, was due 2026-01-31 (opened 2026-01-01)
      Inspection  OVERDUE, was due 2026-04-01
      Schedule    extra, until a quiet period after the repair closes
      Outlook     replace, due 2027-02-10
      Lapse       2026-02-10: 11,000 g added although refills were refused (its repair is overdue)
      Lapse       2026-02-11: follow-up test didn't count, as it wasn't the step owed

    """
}

test "each test is named while it's owed, and isn't overdue on its last day" {
  expect report_on(30, [(0, :repaired)]).contains("initial test, due 2026-01-31")
  expect report_on(10, [(0, :repaired), (0, :tested(:initial, :passed))])
    .contains("follow-up test, due 2026-01-11")
}

test "nothing is owed on a retired circuit" {
  expect report_on(400, [(0, :added(2000)), (1, :retired)]) == """
    north
      Refill      refused: the circuit is retired
      Leak rate   0.00% a year (0 g), limit 10.00%

    """
}

test "a name can't forge a line" {
  standing = Circuit(usual_policy, 1, day(0)).standing(day(0))
  expect describe("a\n  Refill\u{1b}[2J", standing, day(0)).lines().size == 8
}

test "a replacement refuses refills from the day after it's due, ahead of a late repair" {
  log: List<(Int, Event)> = [(0, :added(12_500)), (0, :added(500))]
  expect report_on(365, log).contains("refused: its repair is overdue\n")
  expect report_on(365, log).contains("replace, due 2027-01-01\n")
  expect report_on(366, log).contains("refused: its replacement is overdue\n")
  expect report_on(366, log).contains("replace, OVERDUE, was due 2027-01-01\n")
}

test "any standing has one verdict on refills, and all its lapses" (
  standing: Standing,
  today: time.Date,
) {
  text = describe("north", standing, today)
  expect text.count("  Refill ") == 1
  expect text.contains("allowed") == (standing.ban is none)
  expect text.count("  Lapse ") == standing.findings.size
  expect text.contains("  Owed ") == (standing.ban is not some(:retired))
  expect text.contains("  Shut down ")
    == (standing.shut_down is not none and standing.ban is not some(:retired))
  if standing.repair is not none { expect not text.contains("no repair or test") }
}

// The text after this label, on each line that has it.
fn values_of(report: Str, label: Str) -> List<Text> {
  report.lines().filter_map(line => "{(try line.strip_prefix("  {label} ")).trim()}")
}

test "a standing's top-up amount is shown once, and no line without one" (
  standing: Standing,
  today: time.Date,
) {
  shown = values_of(describe("north", standing, today), "Top-up")
  match standing.top_up {
    none => expect shown.is_empty()
    some(0) => expect shown == ["any gas added today would start a repair or a replacement"]
    some(amount) =>
      expect shown.size == 1 and shown[0].starts_with("up to {amount.with_commas()} g ")
  }
}

fn expect_due(line: Str, date: time.Date, today: time.Date) {
  expect line.contains("due {date}") and line.contains("OVERDUE") == (date < today)
}

// Any date in a standing may be the day asked for, or the day before it.
fn telling_days(standing: Standing) -> List<time.Date> {
  var days: List<time.Date> = [standing.schedule.due]
  if standing.outlook is :replace_by(deadline) { days.push(deadline) }
  if standing.repair is some(repair) {
    days.push(repair.deadline)
    if repair.next is :follow_up_test(due: date, ..) { days.push(date) }
  }

  days + days.filter_map(date => date.plus_days(1))
}

test "a circuit in service shows each of its dates, as overdue just when it has passed" (
  standing: Standing,
) {
  if standing.ban == :retired { return }

  for today in telling_days(standing) {
    text = describe("north", standing, today)
    expect_due(values_of(text, "Inspection")[0], standing.schedule.due, today)
    if standing.outlook is :replace_by(deadline) {
      expect_due(values_of(text, "Outlook")[0], deadline, today)
    }

    if standing.repair is some(repair) {
      date = if repair.next is :follow_up_test(due: own, ..) { own } else { repair.deadline }
      expect_due(values_of(text, "Owed")[0], date, today)
    }
  }
}

test "a top-up since the repair has its own rate, and one recovered gram is shown" {
  text = report_on(2, [
    (0, :added(2000)),
    (1, :repaired),
    (1, :tested(:initial, :passed)),
    (1, :tested(:follow_up, :passed)),
    (2, :added(500)),
    (2, :recovered(1)),
  ])
  expect values_of(text, "Leak rate")
    == ["25.00% a year (2,500 g), 5.00% since repair, limit 10.00%"]
  expect values_of(text, "Recovered") == ["1 g hasn't been put back"]
}

test "a lapse names its own test or refusal" {
  text = report_on(366, [
    (0, :added(12_500)),
    (0, :added(500)),
    (1, :tested(:initial, :passed)),
    (366, :added(7)),
  ])
  expect values_of(text, "Lapse") == [
    "2026-01-02: initial test didn't count, as it wasn't the step owed",
    "2027-01-02: 7 g added although refills were refused (its replacement is overdue)",
  ]
}

test "on a shutdown's first and last days, the log's order says which tests count" {
  text = report_on(5, [
    (1, :tested(:inspection, :passed)),
    (1, :shut_down),
    (1, :tested(:inspection, :passed)),
    (3, :tested(:initial, :passed)),
    (5, :tested(:follow_up, :passed)),
    (5, :added(1)),
    (5, :tested(:follow_up, :passed)),
    (5, :tested(:inspection, :passed)),
  ])
  expect values_of(text, "Lapse") == [
    "2026-01-02: inspection didn't count, as the circuit was shut down",
    "2026-01-04: initial test didn't count, as it wasn't the step owed",
    "2026-01-06: follow-up test didn't count, as the circuit was shut down",
    "2026-01-06: follow-up test didn't count, as it wasn't the step owed",
  ]
}

test "a single later entry is mentioned" {
  expect describe_all(Survey { standings: Map(), later_entries: 1 }, day(0))
    == "Standing on 2026-01-01\nNot counted: 1 later entry in the log\n"
}
