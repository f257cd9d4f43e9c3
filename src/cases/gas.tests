// Gas that's written off, and how much a circuit can hold.
import server/scenarios
import ./command { circuit, rejection_of, report_of, roof_chiller, saved, server_room }

test "an overcharge that's written off hides no leakage, and takes no room" with scenarios {
  rows = """
    2026-03-01,server-room,recovered,3000
    2026-03-02,server-room,written_off,3000
    2026-09-01,server-room,recovered,12000
    2026-09-02,server-room,added,12000
    2030-03-01,server-room,added,3000
    """
  report = report_of("--on 2030-03-01 --circuit server-room", rows)
  expect report.line("server-room", "Leak rate") == "25.00% a year (3,000 g), limit 10.00%"
  expect report == saved("overcharge_written_off")
}

test "a retired circuit's gas can be written off, and its leakage stays" with scenarios {
  rows = """
    2026-03-01,server-room,added,500
    2026-06-01,server-room,recovered,12000
    2026-06-01,server-room,retired,
    2026-06-20,server-room,written_off,11000
    """
  report = report_of("--on 2026-07-01 --circuit server-room", rows)
  expect report.line("server-room", "Leak rate").contains("(500 g)")
  expect report.line("server-room", "Recovered") == "1,000 g hasn't been put back"
  expect report == saved("retired_written_off")
}

test "writing off more than is waiting rejects the log, whatever day is asked for" with scenarios {
  rows = """
    2026-03-01,server-room,recovered,3000
    2026-03-01,server-room,added,1000
    2026-03-02,server-room,written_off,2001
    """
  expect rejection_of("--on 2026-03-01", rows)
    == "line 4: server-room: more gas was written off than the 2000 g that was waiting to go back"
}

// A quarter of this capacity isn't whole grams, so the most that it holds is 31,253 g.
const odd_cold_store = circuit("cold-store", 25_003, limit: 20)

test "a circuit can hold a quarter more than its capacity, which its rates still go by"
    with scenarios {
  rows = """
    2026-03-01,roof-chiller,recovered,40500
    2026-03-01,roof-chiller,written_off,500
    2026-03-01,server-room,recovered,12000
    2026-03-01,server-room,recovered,3000
    2026-03-01,cold-store,added,31253
    2026-03-01,cold-store,added,100
    """
  report = report_of("--on 2026-03-02", rows, [roof_chiller, server_room, odd_cold_store])
  expect report.line("roof-chiller", "Recovered") == "40,000 g hasn't been put back"
  expect report.line("server-room", "Recovered") == "15,000 g hasn't been put back"
  expect report.line("cold-store", "Leak rate") == "125.40% a year (31,353 g), limit 20.00%"
  expect report == saved("quarter_more")
}

test "a gram more than a circuit can hold can't be waiting to go back" with scenarios {
  rows = """
    2026-03-01,cold-store,recovered,25000
    2026-03-01,cold-store,recovered,6253
    2026-03-01,cold-store,recovered,1
    """
  expect rejection_of("--on 2026-03-02", rows, [roof_chiller, server_room, odd_cold_store])
    == "line 4: cold-store: more gas was recovered than the 0 g that the circuit could hold"
}

test "a top-up of more than the circuit can hold rejects the log, however much gas is waiting"
    with scenarios {
  (rows, line) = each(
    ("2026-03-01,roof-chiller,added,400000", 2),
    ("2026-03-01,roof-chiller,recovered,38000\n2026-03-02,roof-chiller,added,50001", 3),
  )
  expect rejection_of("--on 2026-03-02", rows)
    == "line {line}: roof-chiller: more gas was added at once than the 50000 g that the circuit can hold"
}
