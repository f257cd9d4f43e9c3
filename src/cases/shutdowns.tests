// How shutdowns move a report's dates, and what counts during one.
import server/scenarios
import ./command { rejection_of, report_of, roof_chiller, saved, server_room }

test "a standing during a shutdown assumes a recharge that day" with scenarios {
  rows = """
    2026-03-01,roof-chiller,added,5000
    2026-03-10,roof-chiller,recovered,38000
    2026-03-10,roof-chiller,shut_down,
    """
  report = report_of("--on 2026-06-01 --circuit roof-chiller", rows)
  expect report.line("roof-chiller", "Shut down").contains("since 2026-03-10")
  expect report.line("roof-chiller", "Owed")
    == "repair and initial test, due 2026-06-21 (opened 2026-03-01)"
  expect report == saved("during_shutdown")
}

test "a shutdown on the deadline, or just overnight, gains nothing" with scenarios {
  rows = """
    2026-03-01,roof-chiller,added,5000
    2026-03-31,roof-chiller,shut_down,
    2026-03-01,server-room,added,2000
    2026-03-30,server-room,shut_down,
    2026-03-01,cold-store,added,6000
    2026-03-10,cold-store,recovered,25000
    2026-03-10,cold-store,shut_down,
    2026-03-11,cold-store,added,25000
    2026-03-11,cold-store,recovered,25000
    2026-03-11,cold-store,shut_down,
    2026-03-13,cold-store,added,25000
    """
  report = report_of("--on 2026-05-01", rows)
  expect report.line("roof-chiller", "Owed").contains("OVERDUE, was due 2026-03-31")
  expect report.line("server-room", "Owed").contains("test, due 2026-05-01")
  expect report.line("cold-store", "Owed").contains("OVERDUE, was due 2026-04-01")
  expect report == saved("shutdown_gains_nothing")
}

test "a follow-up test's time runs from the recharge, if the initial test was on an idle day"
    with scenarios {
  rows = """
    2026-03-01,roof-chiller,added,5000
    2026-03-10,roof-chiller,recovered,38000
    2026-03-10,roof-chiller,shut_down,
    2026-06-08,roof-chiller,repaired,
    2026-06-08,roof-chiller,initial_passed,
    2026-07-01,roof-chiller,added,40000
    """
  report = report_of("--on 2026-07-01 --circuit roof-chiller", rows)
  expect report.line("roof-chiller", "Owed") == "follow-up test, due 2026-07-11 (opened 2026-03-01)"
  expect report == saved("initial_test_while_idle")
}

test "the last follow-up date and the time for a recharge move too" with scenarios {
  rows = """
    2026-03-01,roof-chiller,added,5000
    2026-04-05,roof-chiller,repaired,
    2026-04-05,roof-chiller,initial_passed,
    2026-04-07,roof-chiller,shut_down,
    2026-04-28,roof-chiller,repaired,
    2026-04-28,roof-chiller,initial_passed,
    2026-05-08,roof-chiller,added,1000
    2026-03-01,server-room,added,2000
    2026-03-02,server-room,repaired,
    2026-03-02,server-room,initial_passed,
    2026-03-04,server-room,shut_down,
    2026-04-04,server-room,added,100
    2026-04-12,server-room,added,100
    2026-04-13,server-room,added,100
    """
  report = report_of("--on 2026-05-10", rows, [roof_chiller, server_room])
  expect report.line("roof-chiller", "Owed").contains("follow-up test, due 2026-05-15")
  expect report.line("server-room", "Owed").contains("initial test, OVERDUE, was due 2026-04-11")
  expect report == saved("last_dates_move")
}

test "a shutdown stops the quiet period, but not the replacement's deadline" with scenarios {
  rows = """
    2026-03-01,roof-chiller,added,5000
    2026-03-02,roof-chiller,repaired,
    2026-03-02,roof-chiller,initial_passed,
    2026-03-03,roof-chiller,follow_up_passed,
    2026-03-04,roof-chiller,recovered,40000
    2026-03-04,roof-chiller,shut_down,
    2027-03-04,roof-chiller,added,40000
    2027-03-04,roof-chiller,inspection_passed,
    2026-03-01,server-room,added,8000
    2026-03-02,server-room,added,8000
    2026-03-03,server-room,shut_down,
    """
  report = report_of("--on 2027-03-04", rows, [roof_chiller, server_room])
  expect report.line("roof-chiller", "Schedule").contains("on or after 2028-03-01")
  expect report.line("server-room", "Outlook") == "replace, OVERDUE, was due 2027-03-02"
  expect report == saved("quiet_period_stops")
}

test "an empty circuit's follow-up test and inspection don't count, unless they fail"
    with scenarios {
  rows = """
    2026-03-01,roof-chiller,added,5000
    2026-03-05,roof-chiller,repaired,
    2026-03-05,roof-chiller,initial_passed,
    2026-03-07,roof-chiller,shut_down,
    2026-03-07,roof-chiller,follow_up_passed,
    2026-03-20,roof-chiller,inspection_passed,
    2026-03-01,server-room,shut_down,
    2026-03-10,server-room,follow_up_passed,
    2026-03-15,server-room,inspection_failed,
    """
  report = report_of("--on 2026-04-01", rows, [roof_chiller, server_room])
  expect report.lines("roof-chiller", "Lapse") == [
    "2026-03-07: follow-up test didn't count, as the circuit was shut down",
    "2026-03-20: inspection didn't count, as the circuit was shut down",
  ]
  expect report.line("server-room", "Owed").contains("(opened 2026-03-15)")
  expect report == saved("tests_while_shut_down")
}

test "a shut-down circuit may be retired, and two shutdowns add up" with scenarios {
  rows = """
    2026-03-01,roof-chiller,recovered,40000
    2026-03-01,roof-chiller,shut_down,
    2026-04-01,roof-chiller,retired,
    2026-03-01,server-room,recovered,12000
    2026-03-01,server-room,shut_down,
    2026-03-12,server-room,added,12000
    2026-03-20,server-room,recovered,12000
    2026-03-20,server-room,shut_down,
    2026-04-10,server-room,added,12000
    """
  report = report_of("--on 2026-05-01", rows, [roof_chiller, server_room])
  expect report.line("roof-chiller", "Refill") == "refused: the circuit is retired"
  expect report.line("server-room", "Inspection") == "due 2027-03-03"
  expect report == saved("retired_while_shut_down")
}

test "a second shutdown rejects the log, whatever day is asked for" with scenarios {
  rows = """
    2026-03-01,roof-chiller,added,5000
    2026-03-10,roof-chiller,recovered,38000
    2026-03-10,roof-chiller,shut_down,
    2026-04-01,roof-chiller,shut_down,
    """
  expect rejection_of("--on 2026-03-05", rows)
    == "line 5: roof-chiller: the circuit was already shut down on 2026-03-10, and no gas has been added since"
}
