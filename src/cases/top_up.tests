// The amount that a report's Top-up line gives, and when it has no such line.
import server/scenarios
import ./command { circuit, report_of, roof_chiller, saved, server_room }

test "the top-up amount goes by each circuit's own limit, and that day's entries" with scenarios {
  rows = """
    2026-03-10,roof-chiller,added,1500
    2026-06-01,cold-store,added,95
    2026-06-02,roof-chiller,added,1000
    """
  circuits = [roof_chiller, server_room, circuit("cold-store", 12_345, limit: 7.25)]
  report = report_of("--on 2026-06-01", rows, circuits)
  expect report.line("roof-chiller", "Top-up").contains("up to 2,500 g")
  expect report.line("cold-store", "Top-up").contains("up to 800 g")
  expect report == saved("top_up_own_limit")
}

test "a circuit at its limit has room for no gas, and one under repair has no top-up line"
    with scenarios {
  rows = """
    2026-06-01,at-limit,added,4000
    2026-06-01,one-under,added,3999
    2026-06-01,one-over,added,4001
    2026-05-20,failed,inspection_failed,
    """
  circuits = ["at-limit", "one-under", "one-over", "failed"].map(name => circuit(name, 40_000))
  report = report_of("--on 2026-06-01", rows, circuits)
  expect report.line("at-limit", "Top-up").contains("any gas added today would start")
  expect report.line("one-under", "Top-up").contains("up to 1 g")
  expect report.lines("one-over", "Top-up").is_empty()
  expect report.lines("failed", "Top-up").is_empty()
  expect report == saved("top_up_at_limit")
}

test "leakage stops lowering the top-up amount after 365 days" with scenarios {
  rows = """
    2026-03-10,a-year-ago,added,3000
    2026-03-11,a-day-later,added,3000
    """
  circuits = ["a-year-ago", "a-day-later"].map(name => circuit(name, 40_000))
  report = report_of("--on 2027-03-10", rows, circuits)
  expect report.line("a-year-ago", "Top-up").contains("up to 4,000 g")
  expect report.line("a-day-later", "Top-up").contains("up to 1,000 g")
  expect report == saved("top_up_after_a_year")
}

test "the top-up amount includes gas that's waiting to go back, up to the capacity" with scenarios {
  rows = """
    2026-03-01,serviced,added,1000
    2026-06-01,serviced,recovered,20000
    2026-04-01,overcharged,recovered,800
    2026-04-01,overcharged,written_off,500
    2026-05-01,emptied,recovered,38000
    2026-05-01,emptied,shut_down,
    """
  circuits = ["serviced", "overcharged", "emptied"].map(name => circuit(name, 40_000))
  report = report_of("--on 2026-06-01", rows, circuits)
  expect report.line("serviced", "Top-up").contains("up to 23,000 g")
  expect report.line("overcharged", "Top-up").contains("up to 4,300 g")
  expect report.line("emptied", "Top-up").contains("up to 40,000 g")
  expect report == saved("top_up_with_gas_waiting")
}

test "the top-up amount goes by the rate since repair" with scenarios {
  rows = """
    2026-03-01,was-over,added,6000
    2026-03-05,was-over,repaired,
    2026-03-05,was-over,initial_passed,
    2026-03-05,was-over,follow_up_passed,
    2026-04-01,was-over,added,1000
    2026-03-01,never-over,added,3000
    2026-03-05,never-over,repaired,
    2026-03-05,never-over,initial_passed,
    2026-03-05,never-over,follow_up_passed,
    """
  circuits = ["was-over", "never-over"].map(name => circuit(name, 40_000))
  report = report_of("--on 2026-06-01", rows, circuits)
  expect report.line("was-over", "Top-up").contains("up to 3,000 g")
  expect report.line("never-over", "Top-up").contains("up to 1,000 g")
  expect report == saved("top_up_since_repair")
}

test "the top-up amount keeps to the chronic rate, until the circuit has to be replaced"
    with scenarios {
  rows = """
    2026-03-01,near-chronic,added,9000
    2026-03-05,near-chronic,repaired,
    2026-03-05,near-chronic,initial_passed,
    2026-03-05,near-chronic,follow_up_passed,
    2026-04-01,near-chronic,added,3200
    2026-04-05,near-chronic,repaired,
    2026-04-05,near-chronic,initial_passed,
    2026-04-05,near-chronic,follow_up_passed,
    2026-03-01,at-chronic,added,9000
    2026-03-05,at-chronic,repaired,
    2026-03-05,at-chronic,initial_passed,
    2026-03-05,at-chronic,follow_up_passed,
    2026-04-01,at-chronic,added,3500
    2026-04-05,at-chronic,repaired,
    2026-04-05,at-chronic,initial_passed,
    2026-04-05,at-chronic,follow_up_passed,
    2026-03-01,to-replace,added,9000
    2026-03-05,to-replace,repaired,
    2026-03-05,to-replace,initial_passed,
    2026-03-05,to-replace,follow_up_passed,
    2026-04-01,to-replace,added,3501
    2026-04-05,to-replace,repaired,
    2026-04-05,to-replace,initial_passed,
    2026-04-05,to-replace,follow_up_passed,
    """
  circuits = ["near-chronic", "at-chronic", "to-replace"].map(name => circuit(name, 10_000))
  report = report_of("--on 2026-06-01", rows, circuits)
  expect report.line("near-chronic", "Top-up").contains("up to 300 g")
  expect report.line("at-chronic", "Top-up").contains("any gas added today would start")
  expect report.line("to-replace", "Top-up").contains("up to 1,000 g")
  expect report == saved("top_up_chronic_rate")
}

test "a circuit whose replacement is overdue isn't told that gas may be added" with scenarios {
  rows = """
    2026-03-01,server-room,added,15000
    2026-03-01,server-room,added,1
    2026-03-05,server-room,repaired,
    2026-03-05,server-room,initial_passed,
    2026-03-05,server-room,follow_up_passed,
    """
  day_before = report_of("--on 2027-03-01 --circuit server-room", rows)
  expect day_before.line("server-room", "Top-up").starts_with("up to 1,200 g may be added")

  report = report_of("--on 2027-03-02 --circuit server-room", rows)
  expect report.lines("server-room", "Top-up").is_empty()
  expect report == saved("replacement_overdue")
}

test "a report that refuses refills has no top-up line, not even for 0 g" with scenarios {
  rows = """
    2026-03-01,roof-chiller,added,30000
    2026-03-02,roof-chiller,added,30000
    2026-03-02,roof-chiller,repaired,
    2026-03-02,roof-chiller,initial_passed,
    2026-03-03,roof-chiller,follow_up_passed,
    2027-04-01,roof-chiller,recovered,40000
    2026-03-01,server-room,added,9000
    2026-03-02,server-room,added,9000
    2026-03-02,server-room,repaired,
    2026-03-02,server-room,initial_passed,
    2026-03-03,server-room,follow_up_passed,
    2027-02-01,server-room,added,1200
    2027-04-01,server-room,recovered,500
    2027-04-01,server-room,added,500
    2026-03-31,cold-store,added,20000
    2026-04-01,cold-store,added,20000
    2026-04-01,cold-store,repaired,
    2026-04-01,cold-store,initial_passed,
    2026-04-02,cold-store,follow_up_passed,
    """
  report = report_of("--on 2027-04-01", rows)
  expect report.lines("roof-chiller", "Top-up").is_empty()
  expect report.lines("server-room", "Top-up").is_empty()
  expect report.line("cold-store", "Top-up").contains("up to 5,000 g")
  expect report == saved("top_up_refused")
}
