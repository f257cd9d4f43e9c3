# Refrigerant Leak Standing

A firm that sends different technicians to the same chillers can miss that one keeps needing gas. This program reads their shared log, and works out a yearly leak rate for each cooling circuit. It tells the next technician whether a refill is allowed, how much gas may go in, which test is owed, when inspections can return to normal, and whether the circuit should be replaced.

It's a library with a small command. It applies the firm's own thresholds, and has no country's regulations built in.

## Get a report
Run these from the project's folder:

    stet build
    tmp/main example/firm.json example/log.csv --on 2027-01-08 --circuit roof-chiller

The second command prints this:

```text
Standing on 2027-01-08

roof-chiller
  Refill      refused: its repair is overdue
  Leak rate   11.25% a year (4,500 g), limit 10.00%
  Owed        initial test, OVERDUE, was due 2026-12-16 (opened 2026-11-16)
  Inspection  due 2027-02-01
  Schedule    extra, until a quiet period after the repair closes
  Outlook     keep
  Lapse       2026-12-03: follow-up test didn't count, as it wasn't the step owed
```

The leak rate is the leakage of the last 365 days over the circuit's capacity. Leakage is gas that's added, beyond what was recovered from that circuit to go back in.

Three top-ups took this chiller over its limit, which opened a repair. A repair closes after the work, an initial test and a follow-up test, in that order. Only later leakage is then held against the limit. Here the initial test is overdue, so refills are refused. The follow-up test came too soon, so it's listed as a lapse, which is something that was done but shouldn't have been.

A circuit that may be refilled and has no open repair also gets a `Top-up` line. That gives the most gas that may be added on that day without starting a repair or a replacement. It includes recovered gas that's waiting to go back, and is never more than the capacity. It's a ceiling, and not what the circuit needs.

Without options, the command reports on every circuit as of today. It exits with 0 after any report, with 1 for a mistake in the files or an unknown circuit, with 2 for a wrong option or an unreadable file, and with 3 if the report couldn't be written.

## Write your own files
Both files have to be UTF-8.

The firm's file is JSON, like [example/firm.json](example/firm.json). Each circuit has a `name`, a `capacity_grams`, a date `since` on which it was fully charged, and perhaps its own `leak_limit_percent`. The policy needs all of these thresholds:

| Threshold | Meaning |
|-|-|
| `leak_limit_percent` | A rate above this opens a repair, and starts extra inspections. |
| `repair_days` | The work and its initial test are due this long after a repair opens. |
| `follow_up_days` | The follow-up test is due this long after the initial test passes. |
| `inspection_days`, `extra_inspection_days` | These are the times between normal inspections, and between extra ones. |
| `quiet_days` | Extra inspections end when one passes at least this long after the repair closed. |
| `plan_after_leaks`, `replace_after_leaks`, `repeat_days` | After going over the limit so many times in `repeat_days`, a circuit should have its replacement planned, or has to be replaced. |
| `chronic_percent` | A yearly rate above this, repaired or not, also means replacement. |
| `replacement_days` | The firm then has this long to replace the circuit. |

The log is CSV, like [example/log.csv](example/log.csv), with the columns `date`, `circuit`, `event` and `grams`. Other columns are skipped. Dates may come in any order, but a circuit's entries for one day have to be in the order that they happened.
- The events `added`, `recovered` and `written_off` need whole grams, and no others have any.
- A repair is logged as `repaired`, and its tests as `initial_passed`, `initial_failed`, `follow_up_passed` or `follow_up_failed`.
- The other events are `inspection_passed`, `inspection_failed`, `shut_down` and `retired`.

One impossible entry, such as a top-up of more than the circuit can hold, rejects the whole log, whatever day is asked for. The message names its line.

## What's proved
Stet's prover checks these statements for every policy and log. The proofs take the log at its word, and assume that Stet's libraries do what they say.
- Gas that's recovered and put back is never leakage, and every other gram that's added is, for exactly 365 days.
- A top-up opens a repair exactly when none is open and it takes the rate over the limit. A repair closes only after the work and both tests have passed in order.
- A refill is allowed exactly when the circuit isn't retired, and neither a repair's next step nor a replacement is overdue. A refill never extends a repair or lifts a refusal.
- Adding the top-up amount or less starts no repair or replacement. Any larger top-up that's accepted starts one or the other, unless the amount is the circuit's capacity. No amount is given while refills are refused.
- Extra inspections start exactly when a top-up takes the rate over the limit, and end only when one passes after the quiet period.
- A replacement's deadline is set exactly when a top-up makes the rate chronic or is one leak too many, and it never moves.
- No repair closes, and no extra inspections end, while a circuit is shut down or has more than half of its gas out.
- A shutdown lifts no refusal, and gives a circuit no more days with gas in it before a repair, test or inspection is overdue.
- The lapses are exactly the refills that were made while refused, and the passed tests and inspections that didn't count.
- Each circuit's standing comes from just its own entries, up to the day that's asked for. A log is accepted exactly when no entry is impossible and no two circuits share a name.
- Once the two files are parsed, the command prints the standings that were asked for, and each `Refill` line agrees with its standing.
- The command never crashes, whatever its files and options hold, unless it runs out of memory.

The rules for one circuit are in src/circuit_rules.stet, and the harms that must never happen are in src/harms/. `stet prove --list-claims` lists every claim.

## What's only tested
- Reading the CSV is tested by examples, and on generated and damaged logs. That includes the rule that ditto marks never lose an entry.
- Reading the firm's file and the options, finding today's date, the messages and the exit codes are tested by examples.
- Which entry a rejected log is blamed on, and the order of the circuits, are tested on generated logs.
- That a true log's leakage is the gas that really escaped is tested on generated leaks and servicing.
- The report's other lines are tested by examples, and their dates and the top-up amount on generated standings too.
- A script runs logs of a million entries. Measured by hand, they take 1 to 10 seconds and up to 200 MB.

In case a claim misstates a rule, whole standings are also compared with a slow model. `stet prove` checks the proofs, and `stet test --scripts` runs the tests.

## Finer points of logging
Don't log a new circuit's first charge, which would count as leakage.

If you take out an overcharge, log it as `recovered` and then `written_off`. Otherwise it waits to be put back, and hides that much later leakage. But don't write off gas that the circuit needs back, even if you recharge from another cylinder, since what's added in its place would count as leakage.

If you empty a circuit to wait for a part or for the season, log its recovery and then `shut_down`. The next `added` ends the shutdown. Each whole day in between puts off the repair's dates, the next inspection and the end of the quiet period, unless they've already passed. Until then, the report shows those dates as if the circuit were recharged today. Don't log `shut_down` for a circuit that's only switched off, since it can still leak while its deadlines are put off.

Put the gas back before a follow-up test or an inspection. One that passes doesn't count during a shutdown, or while more than half of the capacity is waiting to go back.

Keep a note on one line, and don't use ditto marks (`"`). Two of them make one quoted cell of the entries between them. So a quoted cell with a line break and four or more commas rejects the log, even if it's a real note.

[NOTES.md](NOTES.md) has the remaining rules.

## Limits
- Some damaged amounts are read as smaller ones. In a row that's a cell short, `added,5,000` is read as 5 g. A file that's cut short can't be told from a whole one.
- The first initial test after a repair's deadline sets its last follow-up date. A circuit that's shut down past that date, with none of its own gas waiting, can only be retired, or recharged with a lapse. That's because refills are refused until a follow-up test passes, and that test needs gas.
- A changed threshold rejudges the whole log, so a lower limit can open a repair that's already overdue.

## Use the library
The library reads no files and no clock. `fleet.survey(firm, entries, today)` gives every circuit's standing, and `logbook.parse` reads the entries from CSV. Another Stet project adds it with `stet add THIS-FOLDER/src firm/fleet`, and then writes `import firm/fleet` or `import firm/fleet/logbook`.

The events are described in src/events.stet, and a standing's fields in src/circuits.stet. Read dates from a standing, since a `Circuit`'s own are as of its latest entry. This function, for a module in src/, follows one circuit:

```stet
import ./circuits { Circuit }
import ./policy { Policy }
import ./units { Date }

fn may_refill_after_service(policy: Policy, serviced: Date, today: Date) -> Bool {
  var chiller = Circuit(policy, capacity: 40_000, since: serviced)
  chiller.record(serviced, :recovered(35_000))
  chiller.record(serviced, :added(40_000))  // Only 5,000 g of this is leakage.
  chiller.standing(today).ban is none
}
```
