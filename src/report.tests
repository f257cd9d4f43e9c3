import ./circuits { Circuit }
import ./events { Event }
import ./helpers { day, firm }

fn report_on(today: Int, log: [(Int, Event)]) -> Text {
  var circuit = Circuit(firm, 10_000, day(0))
  for (number, event) in log { circuit.record(day(number), event) }
  describe("north", circuit.standing(day(today)), day(today))
}

test "a neglected circuit" {
  log: List<(Int, Event)> = [
    (0, :added(2000)),
    (40, :added(11_000)),
    (41, :tested(:follow_up, :passed)),
    (42, :recovered(1500)),
  ]
  expect report_on(91, log) == """
    north
      Refill      refused: its repair is overdue
      Leak rate   130.00% a year (13,000 g), limit 10.00%
      Recovered   1,500 g hasn't been put back
      Owed        repair and initial test, OVERDUE, was due 2026-01-31 (opened 2026-01-01)
      Inspection  OVERDUE, was due 2026-04-01
      Schedule    extra, until a quiet period after the repair closes
      Outlook     replace, due 2027-02-10
      Lapse       2026-02-10: 11,000 g added although refills were refused (its repair is overdue)
      Lapse       2026-02-11: follow-up test didn't count, as it wasn't the step owed

    """
}

test "each test is named while it's owed, and isn't overdue on its last day" {
  expect report_on(30, [(0, :repaired)]).contains("initial test, due 2026-01-31")
  expect report_on(10, [(0, :repaired), (0, :tested(:initial, :passed))])
    .contains("follow-up test, due 2026-01-11")
}

test "nothing is owed on a retired circuit" {
  expect report_on(400, [(0, :added(2000)), (1, :retired)]) == """
    north
      Refill      refused: the circuit is retired
      Leak rate   0.00% a year (0 g), limit 10.00%

    """
}

test "a name can't forge a line" {
  standing = Circuit(firm, 1, day(0)).standing(day(0))
  expect describe("a\n  Refill\u{1b}[2J", standing, day(0)).lines().size == 7
}

test "a replacement refuses refills from the day after it's due, ahead of a late repair" {
  log: List<(Int, Event)> = [(0, :added(13_000))]
  expect report_on(365, log).contains("refused: its repair is overdue\n")
  expect report_on(365, log).contains("replace, due 2027-01-01\n")
  expect report_on(366, log).contains("refused: its replacement is overdue\n")
  expect report_on(366, log).contains("replace, OVERDUE, was due 2027-01-01\n")
}

test "any standing has one verdict on refills, and all its lapses" (
  standing: Standing,
  today: time.Date,
) {
  text = describe("north", standing, today)
  expect text.count("  Refill ") == 1
  expect text.contains("allowed") == (standing.ban is none)
  expect text.count("  Lapse ") == standing.findings.size
  expect text.contains("  Owed ") == (standing.ban is not some(:retired))
  if standing.repair is not none { expect not text.contains("no repair or test") }
}
