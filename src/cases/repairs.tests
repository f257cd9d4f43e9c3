// Late tests, new leaks under an open repair, and tests of a circuit whose gas is out.
import server/scenarios
import ./command { report_of, saved }

// The repair's deadline is March 31, so the test on April 10 is the first that's late.
const retested_rows = """
  2026-03-01,roof-chiller,added,5000
  2026-03-31,roof-chiller,repaired,
  2026-03-31,roof-chiller,initial_passed,
  2026-04-10,roof-chiller,repaired,
  2026-04-10,roof-chiller,initial_passed,
  2026-04-20,roof-chiller,repaired,
  2026-04-20,roof-chiller,initial_passed,
  2026-04-20,roof-chiller,added,1000
  """

test "a second late initial test doesn't put off the follow-up test" with scenarios {
  report = report_of("--on 2026-04-21 --circuit roof-chiller", retested_rows)
  expect report.line("roof-chiller", "Owed")
    == "follow-up test, OVERDUE, was due 2026-04-20 (opened 2026-03-01)"
  expect report == saved("second_late_test")
}

test "tests after the last follow-up date allow no refill, but close the repair" with scenarios {
  rows = """
    {retested_rows}
    2026-05-10,roof-chiller,repaired,
    2026-05-10,roof-chiller,initial_passed,
    2026-05-10,roof-chiller,added,3000
    2026-05-12,roof-chiller,follow_up_passed,
    """
  report = report_of("--on 2026-05-12 --circuit roof-chiller", rows)
  expect report.line("roof-chiller", "Owed") == "no repair or test"
  expect report.line("roof-chiller", "Lapse").contains("2026-05-10: 3,000 g added although")
  expect report == saved("tests_after_last_date")
}

test "old work doesn't answer a new leak" with scenarios {
  rows = """
    2026-03-01,roof-chiller,repaired,
    2026-03-01,roof-chiller,initial_passed,
    2026-11-02,roof-chiller,added,20000
    2026-11-02,roof-chiller,follow_up_passed,
    """
  report = report_of("--on 2026-11-02 --circuit roof-chiller", rows)
  expect report.line("roof-chiller", "Owed")
    == "repair and initial test, OVERDUE, was due 2026-03-11 (opened 2026-03-01)"
  expect report == saved("old_work")
}

test "a top-up calls for new work only if it's both late and over the limit" with scenarios {
  rows = """
    2026-03-01,roof-chiller,repaired,
    2026-03-01,roof-chiller,initial_passed,
    2026-03-11,roof-chiller,added,5000
    2026-03-01,server-room,repaired,
    2026-03-01,server-room,initial_passed,
    2026-03-12,server-room,added,1200
    2026-03-01,cold-store,repaired,
    2026-03-01,cold-store,initial_passed,
    2026-03-12,cold-store,added,5001
    """
  report = report_of("--on 2026-03-12", rows)
  expect report.line("roof-chiller", "Owed").contains("follow-up test")
  expect report.line("server-room", "Owed").contains("follow-up test")
  expect report.line("cold-store", "Owed").contains("repair and initial test")
  expect report == saved("new_work")
}

test "a missed follow-up date stays the deadline, so the next initial test is late" with scenarios {
  rows = """
    2026-03-01,roof-chiller,repaired,
    2026-03-01,roof-chiller,initial_passed,
    2026-03-15,roof-chiller,added,5000
    2026-03-16,roof-chiller,repaired,
    2026-03-16,roof-chiller,initial_passed,
    2026-03-20,roof-chiller,follow_up_failed,
    2026-03-24,roof-chiller,repaired,
    2026-03-24,roof-chiller,initial_passed,
    """
  report = report_of("--on 2026-03-25 --circuit roof-chiller", rows)
  expect report.line("roof-chiller", "Owed") == "follow-up test, due 2026-03-26 (opened 2026-03-01)"
  expect report == saved("missed_follow_up")
}

test "a follow-up test or an inspection doesn't count while most of the gas is out" with scenarios {
  rows = """
    2026-03-01,roof-chiller,added,5000
    2026-03-02,roof-chiller,recovered,38000
    2026-03-02,roof-chiller,repaired,
    2026-03-02,roof-chiller,initial_passed,
    2026-03-03,roof-chiller,follow_up_passed,
    2026-03-01,server-room,added,1500
    2026-03-02,server-room,recovered,6001
    2026-03-02,server-room,repaired,
    2026-03-02,server-room,initial_passed,
    2026-03-03,server-room,follow_up_passed,
    2026-03-04,server-room,added,1
    2026-03-04,server-room,follow_up_passed,
    2026-03-02,cold-store,recovered,24000
    2026-03-02,cold-store,shut_down,
    2026-03-03,cold-store,inspection_passed,
    2026-03-05,cold-store,added,1
    2026-03-05,cold-store,inspection_passed,
    2026-03-06,cold-store,follow_up_passed,
    """
  report = report_of("--on 2026-03-08", rows)
  expect report.line("roof-chiller", "Owed").contains("follow-up test")
  expect report.line("server-room", "Owed") == "no repair or test"
  expect report.lines("cold-store", "Lapse") == [
    "2026-03-03: inspection didn't count, as the circuit was shut down",
    "2026-03-05: inspection didn't count, as most of the gas was out",
    "2026-03-06: follow-up test didn't count, as most of the gas was out",
  ]
  expect report == saved("gas_out")
}

test "an initial test before the work is a lapse, and one that fails isn't" with scenarios {
  rows = """
    2026-03-01,roof-chiller,added,5000
    2026-03-02,roof-chiller,initial_passed,
    2026-03-03,roof-chiller,repaired,
    2026-03-04,roof-chiller,initial_failed,
    2026-03-05,roof-chiller,repaired,
    2026-03-20,roof-chiller,initial_passed,
    2026-04-01,server-room,added,100
    """
  report = report_of("--on 2026-03-10 --circuit roof-chiller", rows)
  expect report.line("roof-chiller", "Owed") == "initial test, due 2026-03-31 (opened 2026-03-01)"
  expect report.line("roof-chiller", "Lapse").starts_with("2026-03-02: initial test didn't count")
  expect report == saved("initial_test_out_of_turn")
}
