# Refrigerant Leak Standing

A library, and a small command, that turn technicians' refrigerant top-ups into a yearly leak rate for each cooling circuit. The next technician learns whether a refill is allowed, how much gas may go in, which test is owed, when inspections can return to normal, and whether the circuit should be replaced. It applies the firm's own thresholds, and has no country's regulations built in.

## Run it

    stet build
    tmp/main example/firm.json example/log.csv --on 2027-01-08 --circuit roof-chiller

```text
Standing on 2027-01-08

roof-chiller
  Refill      refused: its repair is overdue
  Leak rate   11.25% a year (4,500 g), limit 10.00%
  Owed        initial test, OVERDUE, was due 2026-12-16 (opened 2026-11-16)
  Inspection  due 2027-02-01
  Schedule    extra, until a quiet period after the repair closes
  Outlook     keep
  Lapse       2026-12-03: follow-up test didn't count, as it wasn't the step owed
```

Without options, it reports on every circuit as of today. It exits with 0 after a report, whatever that says, with 1 for a mistake in the files or an unknown circuit, with 2 for a wrong option or an unreadable file, and with 3 if the report couldn't be written. Both files have to be UTF-8.

**The firm's file** is JSON, like [example/firm.json](example/firm.json). Each circuit has a `name`, a `capacity_grams`, a date `since` on which it was fully charged, and perhaps its own `leak_limit_percent`. The policy needs all of these:

| Threshold | Meaning |
|-|-|
| `leak_limit_percent` | A rate above this opens a repair, and starts extra inspections. |
| `repair_days` | The work and its initial test are due this long after a repair opens. |
| `follow_up_days` | The follow-up test is due this long after the initial test passes. The first initial test after the repair's deadline sets the last such date. A top-up over the limit that comes longer than this after the initial test calls for new work. |
| `inspection_days`, `extra_inspection_days` | The time between normal inspections, and between extra ones. |
| `quiet_days` | Extra inspections end when one passes at least this long after the repair closed. |
| `plan_after_leaks`, `replace_after_leaks`, `repeat_days` | After going over the limit so many times in `repeat_days`, a circuit should have its replacement planned, or has to be replaced. |
| `chronic_percent` | A yearly rate above this, repaired or not, also means replacement. |
| `replacement_days` | How long the firm then has. |

**The log** is CSV, like [example/log.csv](example/log.csv), with the columns `date`, `circuit`, `event` and `grams`. Other columns are skipped, and so is a row after the header whose cells are all empty or spaces. Dates may come in any order, but a circuit's entries for one day have to be in the order that they happened. The events are:
- `added` and `recovered`, with whole grams. Don't log a new circuit's first charge, which would count as leakage.
- `written_off`, with whole grams, for recovered gas that the circuit doesn't need back
- `repaired`, `initial_passed`, `initial_failed`, `follow_up_passed` and `follow_up_failed`
- `inspection_passed`, `inspection_failed`, `shut_down` and `retired`

**A quoted cell with a line break and four or more commas rejects the log,** whatever else it says, since that's what two ditto marks (`"`) make of the entries between them. A real note like that is rejected too, so put it on one line or use fewer commas. Three are enough if the cell has a comma at one end, and a comma or a line break at the other, as when ditto marks hide a row that leaves off its empty `grams`.

**To log an overcharge** that you take out, recover it and then write it off. Otherwise it waits to be put back, and hides that much later leakage.

```text
date,circuit,event,grams
2026-03-01,server-room,recovered,500
2026-03-01,server-room,written_off,500
```

A circuit can hold a quarter more than its capacity, rounded down to whole grams. That much may be waiting to go back, and more rejects the log. So does one `added` of more than that, however much gas is waiting, though several may add up to more. Rates and the top-up amount's ceiling go by the capacity itself.

**Gas that's added in place of written-off gas counts as leakage.** So don't write off gas that the circuit needs back, even if you discard it and recharge from another cylinder. Leakage that's already counted stays, including an overcharge that was logged as `added`.

**To log a shutdown,** when you empty a circuit to wait for a part or for the season, log its recovery as usual, and then `shut_down`. The next `added` ends the shutdown, even if it only puts the same gas back.

```text
date,circuit,event,grams
2026-03-10,roof-chiller,recovered,38000
2026-03-10,roof-chiller,shut_down,
2026-07-01,roof-chiller,added,40000
```

Each whole day in between is idle, and moves the repair's dates, the next inspection and the end of the quiet period a day later, unless they've already passed. Until the recharge, the report shows them as if it were made today. The leak rate, `repeat_days` and a replacement's deadline keep to the calendar. Work and initial tests count during a shutdown, and so does any test that fails. A follow-up test or an inspection that passes doesn't, and is a lapse.

**Don't log `shut_down` for a circuit that's only switched off.** It still holds gas, so it can still leak while its deadlines are put off. The log can't show that a circuit is really empty, so the program takes its word.

**Put the gas back before a follow-up test or an inspection.** While more than half of the capacity is waiting to go back, one that passes changes nothing and is a lapse, even with no `shut_down`. Waiting gas moves no date, and every other entry counts as usual.

**The yearly rate** is the leakage of the last 365 days over the capacity. Leakage is the gas that's added beyond what was recovered from that circuit and not written off. Once the repair for a high rate closes, only later leakage is held against the limit. A refill is refused while a repair's next step or a replacement is overdue, and after retirement. [NOTES.md](NOTES.md) has the finer rules.

**The `Top-up` line** gives the most whole grams that one more `added` could have on that day, without opening a repair or setting a replacement's deadline.

```text
  Top-up      up to 2,500 g may be added today without starting a repair or a replacement
```

**That's a ceiling, and not what the circuit needs.** It includes recovered gas that's waiting to go back, and is never more than the capacity. It keeps the rate since repair within the circuit's limit, and the yearly rate within `chronic_percent` unless the circuit already has to be replaced. At 0 g, the line says that any gas would start one or the other. It's only advice, so a larger top-up is logged and judged as usual, and isn't a lapse for being larger.

There's no such line while a repair is open or refills are refused, though putting back the circuit's own gas is still no lapse.

## Use the library
The library reads no files and no clock. `fleet.survey(firm, entries, today)` gives every circuit's standing, and `logbook.parse` reads the entries from CSV. Another Stet project adds it with `stet add THIS-FOLDER/src firm/fleet`, and then writes `import firm/fleet` or `import firm/fleet/logbook`.

The events that it takes, such as `:added(500)`, `:written_off(500)` and `:shut_down`, are in src/events.stet. A standing's `shut_down` is the day on which the circuit was emptied, or none if it's running. Its `top_up` is the `Top-up` line's amount in grams, or none where the report has no such line. Read dates from a standing, since a `Circuit`'s own `repair` and `schedule` are as of its latest entry. To follow one circuit, from a module in src/:

```stet
import ./circuits { Circuit }
import ./policy { Policy }
import ./units { Date }

fn may_refill_after_service(policy: Policy, serviced: Date, today: Date) -> Bool {
  var chiller = Circuit(policy, capacity: 40_000, since: serviced)
  chiller.record(serviced, :recovered(35_000))
  chiller.record(serviced, :added(40_000))  // Only 5,000 g of this is leakage.
  chiller.standing(today).ban is none
}
```

## What's proved
The proofs take the log at its word. A day's entries count in the order that they're written, and a circuit counts as empty from a `shut_down` to the next `added`, however much gas is really in it.

**One circuit.** These hold for every policy and every series of entries that a `Circuit` accepts. The claims are in src/circuits.stet and src/proved.stet. Dates are as idle days have moved them, and "over the limit" means the rate since repair.
- A new circuit is in service and on normal inspections, with no leakage, repair, lapse or replacement deadline.
- An entry that's rejected changes nothing.
- No entry is accepted that adds, recovers or writes off more than the capacity and a quarter, or that leaves more than that waiting to go back.

Leakage:
- Gas that's recovered and put back is never leakage. If nothing is logged in between, the two entries leave no trace in a standing, except that the `added` ends a shutdown.
- Every other gram that's added is leakage, for exactly 365 days. The yearly rate is that leakage over the capacity, rounded up to a hundredth of a percent.
- Writing gas off lowers the gas that's waiting to go back by that much, and more than is waiting is rejected. The top-up amount falls by no more than that. Nothing else in a standing changes.

Repairs:
- A top-up opens a repair exactly when none is open and it takes the rate over the limit. Otherwise only work or a failed test or inspection opens one. A new repair is due in `repair_days`.
- A standing that's over the limit always has an open repair and extra inspections.
- A repair closes only after the work, a passed initial test and a passed follow-up test, in that order. A failed test sends it back to the work.
- No repair closes, and no extra inspections end, while more than half of the capacity is waiting to go back.
- A top-up sends a repair back to the work exactly when the follow-up test is owed, the initial test was more than `follow_up_days` ago (not counting idle days), and the top-up has some leakage and leaves the rate over the limit. Work that's still waiting for its initial test counts however old it is.
- Only such a top-up brings a repair's deadline forward, and only to the follow-up date that was missed. Only idle days put the deadline off.
- Each initial test that counts gives the follow-up test `follow_up_days`, but the first one after the repair's deadline sets the last follow-up date. Only idle days move that last date. Once it has passed, refills are refused until the repair closes, whatever is logged.

Refills:
- A refill is allowed exactly when the circuit isn't retired, and neither a repair's next step nor a replacement is overdue.
- A refill puts off none of a repair's dates, and never lifts a refusal, even if it ends a shutdown.
- One `added` of the top-up amount or less, on that day, opens no repair, sets no replacement's deadline and is no lapse.
- The amount is never above the capacity. If it's below, any larger `added` that's accepted opens a repair or sets a replacement's deadline.
- A standing has a top-up amount exactly when refills are allowed and no repair is open.
- The lapses are exactly the refills that were made while refused, the follow-up tests and inspections that passed during a shutdown or with more than half of the capacity waiting to go back, and any other initial or follow-up test that passed out of turn.

Inspections and replacement:
- Extra inspections start exactly when a top-up takes the rate over the limit. They end only when one passes, a whole quiet period after the last repair closed.
- Each inspection of a running circuit sets the next by the policy's interval, apart from one that passes with more than half of the capacity waiting to go back. Otherwise only idle days put the next one off.
- Going over the limit counts as one leak, however many refills follow under that repair.
- A replacement's deadline is set exactly when a top-up takes the yearly rate over `chronic_percent`, or makes `replace_after_leaks` leaks in `repeat_days`. It's `replacement_days` after that top-up, and never moves.
- Until that deadline is set, a plan is advised exactly while there are at least `plan_after_leaks` leaks in the last `repeat_days`.

Shutdowns:
- A shutdown lasts from `shut_down` until any gas is added, and a second `shut_down` before then is rejected.
- Each idle day moves a repair's due dates, the next inspection and the end of the quiet period by exactly a day, unless they've already passed or the circuit is retired.
- However often a circuit is shut down, it gets no more days with gas in it before its repair's deadline, the follow-up test that's owed or its next inspection has passed.
- Shutting down and standing empty, for however long, neither lifts a refusal nor causes one. But a follow-up test that passes during the shutdown doesn't count, so refills will be refused unless it's repeated in time.
- While a circuit is shut down, no repair closes and its extra inspections don't end. A quiet period has at least `quiet_days` with gas in the circuit.

**A firm's log.** These hold of `fleet.survey`, for every firm, log and day. The claims are in src/fleet.stet and src/proofs/fleet_harms.stet.
- Each circuit that has begun by that day gets a standing, and no other does. It's that of a new `Circuit`, with its own limit if it has one, after just its own entries up to and including that day. Those go by date, and a day's stay in the log's order. So all of the above holds of it.
- A log is accepted exactly when no two circuits share a name and no entry is impossible, whatever day is asked for. [NOTES.md](NOTES.md) says which entries are impossible, and how much gas is too much.
- A survey always ends, and never crashes, unless it runs out of memory. Nor do `Circuit.record` and `Circuit.standing` crash.

**The report.** The claims are in src/report.stet and src/main.stet, and begin after the two files have been parsed.
- The command surveys the firm and all the entries that it parsed, on the day given by `--on`. It prints the report of every standing, or of just the one that `--circuit` names.
- The line below each circuit's name says "allowed" exactly when its standing allows a refill, and otherwise "refused", with the standing's reason.

**The command** never crashes, whatever its files and options hold, unless it runs out of memory. Nor do `logbook.parse` and `report.describe_all`.

The proofs assume that Stet's libraries do what they say.

## What's only tested
- Reading the CSV is tested by examples, and on generated and damaged logs. Those have empty rows, stray quotes in skipped columns, ditto marks beside mistyped entries, notes of several lines, and any name that a circuit can have. Reading the firm's JSON and the options, finding today's date, the messages and the exit codes are tested by examples.
- Which entry a rejected log is blamed on and why, and the order of the circuits, are tested on generated logs, against reading the log day by day.
- That a true log's leakage is the gas that really escaped is tested on generated leaks, servicing and overcharges.
- The report's other lines are tested by examples. Their dates, which are marked overdue, and the `Top-up` line's amount are tested on generated standings too.
- A script runs logs of a million entries. Measured by hand, they take 1 to 10 seconds and up to 200 MB.

In case a claim misstates a rule, whole standings are also compared with a slow model, on generated logs, policies and capacities, with and without shutdowns, through to retirement.

The ranges of numbers and dates are checked at run time, as they're read.
