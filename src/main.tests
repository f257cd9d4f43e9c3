// These tests run the real main on a simulated machine. They cover the example, the options and the
// exit codes, and those in cases/ cover the rules.
import server/scenarios { CommandResult, run_command, start_command, write_file }
import ./cases/command { circuit, run_on }

pub const example_firm: Str = embed "../example/firm.json"
const example_log: Str = embed "../example/log.csv"
const example_standing: Str = embed "../example/standing.txt"

pub fn with_tool(scene: fn()) {
  scenarios.run(
    main,
    autostart: false,
    files: [("firm", example_firm), ("log", example_log)],
    scene,
  )
}

fn failure(exit_code: u8, message: Str) -> CommandResult {
  CommandResult { exit_code, stderr: "leak-standing: {message}\n" }
}

test "the example" with scenarios {
  with_tool(() => {
    expect run_command("firm log --on 2027-01-08") == CommandResult { stdout: example_standing }
  })
}

test "one circuit on an earlier day" with scenarios {
  with_tool(() => {
    expect run_command("firm log --on 2026-04-10 --circuit cold-store").stdout == """
      Standing on 2026-04-10
      Not counted: 15 later entries in the log

      cold-store
        Refill      allowed
        Leak rate   24.00% a year (6,000 g), limit 20.00%
        Owed        follow-up test, due 2026-04-19 (opened 2026-04-02)
        Inspection  due 2026-07-01
        Schedule    extra, until a quiet period after the repair closes
        Outlook     keep

      """
    expect run_command("firm log --on 2026-04-10 --circuit attic")
      == failure(1, "there's no circuit called attic on 2026-04-10")
    expect run_command("firm log --on 2026-04-10 --circuit cold")
      == failure(1, "there's no circuit called cold on 2026-04-10")
  })
}

test "a refill is allowed on a deadline's day and refused on the next, in an unsorted log"
    with scenarios {
  (on, verdict) = each(
    ("2026-07-01", "allowed"),
    ("2026-07-02", "refused: its repair is overdue"),
    ("2026-08-01", "allowed"),
    ("2026-08-11", "allowed"),
    ("2026-08-12", "refused: its repair is overdue"),
    ("2026-09-01", "allowed"),
    ("2027-06-01", "allowed"),
    ("2027-06-02", "refused: its replacement is overdue"),
    ("2027-07-01", "refused: the circuit is retired"),
  )
  late_sheet = """
    2027-07-01,server-room,retired,,Ana
    2026-08-01,server-room,repaired,,Ben
    2026-09-01,server-room,follow_up_passed,,Chi
    2026-06-01,server-room,added,15000,Ana
    2026-06-01,server-room,added,1,Ana
    2026-08-01,server-room,initial_passed,,Ben
    """
  with_tool(() => {
    write_file("log", "{example_log}{late_sheet}\n")
    output = run_command("firm log --on {on} --circuit server-room").stdout
    expect output.contains("\nserver-room\n  Refill      {verdict}\n")
  })
}

test "a mistake in the log is reported by its line, with no standings" with scenarios {
  (row, message) = each(
    ("2026-05-01,attic,added,1,", "line 21: attic: the firm has no such circuit"),
    (
      "2020-05-01,cold-store,added,1,",
      "line 21: cold-store: the circuit's record takes no date before 2026-02-01",
    ),
    ("2026-05-19,server-room,added,0.5,", "grams: must be a whole number, on line 21"),
    (
      "2026-05-19,server-room,added,,",
      "line 21: gas that's added, recovered or written off needs its grams",
    ),
    (
      "2026-05-19,server-room,repaired,5,",
      "line 21: only gas that's added, recovered or written off has grams",
    ),
    (
      "2026-05-19,server-room,added,5,\"\n2026-05-20,server-room,added,5000,\"",
      "line 21: a quote runs on past this line, and hides another entry",
    ),
    // These two are fine themselves, and make an earlier line with a later date impossible.
    (
      "2026-05-01,server-room,recovered,3001,",
      "line 7: server-room: more gas was recovered than the 11999 g that the circuit could hold",
    ),
    (
      "2026-05-01,server-room,retired,,",
      "line 8: server-room: the circuit is retired, so gas can only be recovered from it or written off",
    ),
  )
  with_tool(() => {
    write_file("log", "{example_log}{row}\n")
    expect run_command("firm log") == failure(1, "log: {message}")
  })
}

test "a mistake in the firm's file is named" with scenarios {
  (right, wrong, message) = each(
    ("server-room", "cold-store", "two circuits are called cold-store"),
    ("40000", "0", "must be 1 to 1000000000"),
    ("server-room", "", "can't be blank"),
    (": 30,", ": 0,", "must be 1 to 36500"),
    (`_percent": 20`, `_percent": -1`, "can't be negative"),
    (`_percent": 20`, `": 20`, "Did you mean leak_limit_percent?"),
    (": 90", ": 900", "extra_inspection_days can't be above inspection_days"),
    (": 2,", ": 4,", "plan_after_leaks can't be above replace_after_leaks"),
  )
  with_tool(() => {
    write_file("firm", example_firm.replace(right, wrong))
    result = run_command("firm log")
    expect result.exit_code == 1 and result.stdout == "" and result.stderr.ends_with("{message}\n")
  })
}

test "two circuits can't share a name, even with another between them" with scenarios {
  circuits = ["twin", "other", "twin"].map(name => circuit(name, 40_000))
  expect run_on("--on 2026-06-01", rows: "", circuits)
    == failure(1, "firm: two circuits are called twin")
}

// The log's cells are trimmed, so the first would get no entries, and the second would get them
// all.
test "a circuit's name can't have a space around it" with scenarios {
  with_tool(() => {
    write_file("firm", example_firm.replace("roof-chiller", "server-room "))
    write_file("log", "date,circuit,event,grams\n2026-06-01,server-room ,added,9000\n")
    expect run_command("firm log --on 2027-01-08")
      == failure(1, `firm: "circuits[0].name": can't begin or end with a space`)
  })
}

test "a missing file or a wrong option exits with 2" with scenarios {
  with_tool(() => {
    expect run_command("firm x") == failure(2, `"x": no such file or folder`)
    expect run_command("firm log --on tomorrow").exit_code == 2
    expect run_command("--help").stdout.contains("usage")
  })
}

test "a day that isn't in the calendar exits with 2" with scenarios {
  result = run_on("--on 2026-02-30", rows: "")
  expect result.exit_code == 2 and result.stdout == "" and result.stderr.contains("--on")
}

test "output that's lost exits with 3" with scenarios {
  with_tool(() => {
    process = start_command("firm log")
    process.close_output()
    expect process.wait_for_exit(1m) == 3
  })
}
