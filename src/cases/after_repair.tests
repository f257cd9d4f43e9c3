// What follows a repair: the quiet period, and the replacement of a circuit that keeps leaking.
import time
import server/scenarios
import ../fleet { Equipment }
import ./command { circuit, report_of, saved }

test "an inspection ends the extra ones on the quiet period's last day, and not a day sooner"
    with scenarios {
  rows = """
    2026-03-01,on-the-day,added,5000
    2026-03-01,on-the-day,repaired,
    2026-03-01,on-the-day,initial_passed,
    2026-03-01,on-the-day,follow_up_passed,
    2027-03-01,on-the-day,inspection_passed,
    2026-03-01,a-day-early,added,5000
    2026-03-01,a-day-early,repaired,
    2026-03-01,a-day-early,initial_passed,
    2026-03-01,a-day-early,follow_up_passed,
    2027-02-28,a-day-early,inspection_passed,
    """
  not_begun = Equipment {
    ..circuit("not-begun", 40_000),
    since: time.Date { year: 2027, month: 3, day: 2 },
  }

  circuits = [circuit("on-the-day", 40_000), not_begun, circuit("a-day-early", 40_000)]
  report = report_of("--on 2027-03-01", rows, circuits)
  expect report.line("on-the-day", "Schedule") == "normal"
  expect report.line("a-day-early", "Schedule").contains("on or after 2027-03-01")
  expect report == saved("quiet_period_ends")
}

test "a third leak sets a replacement's deadline, and two call for a plan while they're recent"
    with scenarios {
  rows = """
    2026-03-01,three-leaks,added,5000
    2026-03-01,three-leaks,repaired,
    2026-03-01,three-leaks,initial_passed,
    2026-03-01,three-leaks,follow_up_passed,
    2026-06-01,three-leaks,added,5000
    2026-06-01,three-leaks,repaired,
    2026-06-01,three-leaks,initial_passed,
    2026-06-01,three-leaks,follow_up_passed,
    2026-09-01,three-leaks,added,5000
    2026-09-01,three-leaks,repaired,
    2026-09-01,three-leaks,initial_passed,
    2026-09-01,three-leaks,follow_up_passed,
    2027-09-01,three-leaks,added,300
    2027-09-02,three-leaks,added,100
    2026-03-01,two-old,added,5000
    2026-03-01,two-old,repaired,
    2026-03-01,two-old,initial_passed,
    2026-03-01,two-old,follow_up_passed,
    2026-06-01,two-old,added,5000
    2026-06-01,two-old,repaired,
    2026-06-01,two-old,initial_passed,
    2026-06-01,two-old,follow_up_passed,
    2026-03-02,two-recent,added,5000
    2026-03-02,two-recent,repaired,
    2026-03-02,two-recent,initial_passed,
    2026-03-02,two-recent,follow_up_passed,
    2026-06-01,two-recent,added,5000
    2026-06-01,two-recent,repaired,
    2026-06-01,two-recent,initial_passed,
    2026-06-01,two-recent,follow_up_passed,
    """
  circuits = ["three-leaks", "two-old", "two-recent"].map(name => circuit(name, 40_000))
  report = report_of("--on 2028-02-29", rows, circuits)
  expect report.line("three-leaks", "Outlook") == "replace, OVERDUE, was due 2027-09-01"
  expect report.line("two-old", "Outlook") == "keep"
  expect report.line("two-recent", "Outlook") == "repeat leaker, plan its replacement"
  expect report == saved("repeat_leakers")
}
