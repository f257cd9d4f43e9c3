# Refrigerant Leak Standing

A library, and a small command, that turn technicians' refrigerant top-ups into a yearly leak rate for each cooling circuit. The next technician learns whether a refill is allowed, which test is owed, when inspections can return to normal, and whether the circuit should be replaced. It applies the firm's own thresholds, and has no country's regulations built in.

## Run it

    stet build
    tmp/main example/firm.json example/log.csv --on 2027-01-08 --circuit roof-chiller

```text
Standing on 2027-01-08

roof-chiller
  Refill      refused: its repair is overdue
  Leak rate   11.25% a year (4,500 g), limit 10.00%
  Owed        initial test, OVERDUE, was due 2026-12-16 (opened 2026-11-16)
  Inspection  due 2027-02-01
  Schedule    extra, until a quiet period after the repair closes
  Outlook     keep
  Lapse       2026-12-03: follow-up test didn't count, as it wasn't the step owed
```

Without options, it reports on every circuit as of today. It exits with 0 after a report, whatever that says, with 1 for a mistake in the files or an unknown circuit, with 2 for a wrong option or an unreadable file, and with 3 if output was lost.

**The firm's file** is JSON, like [example/firm.json](example/firm.json). Each circuit has a `name`, a `capacity_grams`, a date `since` on which it was fully charged, and perhaps its own `leak_limit_percent`. The policy needs all of these:

| Threshold | Meaning |
|-|-|
| `leak_limit_percent` | A rate above this opens a repair, and starts extra inspections. |
| `repair_days` | The work and its initial test are due this long after a repair opens. |
| `follow_up_days` | The follow-up test is due this long after the initial test passes. |
| `inspection_days`, `extra_inspection_days` | The time between normal inspections, and between extra ones. |
| `quiet_days` | Extra inspections end when one passes at least this long after the repair closed. |
| `plan_after_leaks`, `replace_after_leaks`, `repeat_days` | After going over the limit so many times in `repeat_days`, a circuit should have its replacement planned, or has to be replaced. |
| `chronic_percent` | A yearly rate above this, repaired or not, also means replacement. |
| `replacement_days` | How long the firm then has. |

**The log** is CSV, like [example/log.csv](example/log.csv), with the columns `date`, `circuit`, `event` and `grams`. Other columns are skipped. Dates may come in any order, but a circuit's entries for one day have to be in the order that they happened. The events are:
- `added` and `recovered`, with whole grams. Don't log a new circuit's first charge, which would count as leakage.
- `repaired`, `initial_passed`, `initial_failed`, `follow_up_passed` and `follow_up_failed`
- `inspection_passed`, `inspection_failed` and `retired`

**The yearly rate** is the leakage of the last 365 days over the capacity. Leakage is the gas that's added beyond what was recovered from that circuit. Once the repair for a high rate closes, only later leakage is held against the limit. A refill is refused while a repair's next step or a replacement is overdue, and after retirement. [NOTES.md](NOTES.md) has the finer rules.

## Use the library
The library reads no files and no clock. `fleet.survey(firm, entries, today)` gives every circuit's standing, and `logbook.parse` reads the entries from CSV. To follow one circuit, from a module in src/:

```stet
import ./circuits { Circuit }
import ./policy { Policy }
import ./units { Date }

fn may_refill_after_service(policy: Policy, serviced: Date, today: Date) -> Bool {
  var chiller = Circuit(policy, capacity: 40_000, since: serviced)
  chiller.record(serviced, :recovered(35_000))
  chiller.record(serviced, :added(40_000))  // Only 5,000 g of this is leakage.
  chiller.standing(today).ban is none
}
```

## What's proved
These hold for every policy and every series of entries that a `Circuit` accepts. The claims are in src/circuits.stet and src/proved.stet.
- Gas that's recovered and put back is never leakage. Every other gram that's added is, for exactly 365 days, and the rate is that share of the capacity, rounded up to a hundredth of a percent.
- A top-up opens a repair exactly when none is open and it takes the rate over the limit. A standing never shows the rate since repair over the limit with no repair open, or with normal inspections.
- A repair closes only after the work, a passed initial test and a passed follow-up test, in that order. A failed test sends it back to the work.
- A repair's deadline never moves. A refill moves no follow-up test's date either, and never lifts a refusal.
- A refill is allowed exactly when the circuit isn't retired, and neither a repair's next step nor a replacement is overdue.
- Extra inspections end only when one passes, a whole quiet period after the last repair closed. Nothing but an inspection puts off the next one.
- A replacement's deadline never moves once it's set.
- An entry that's rejected changes nothing.

## What's only tested
When a circuit is marked for replacement and by what date, the dates of inspections, and the list of lapses are tested by examples, and against a slow model on generated logs. Reading the files, sorting the log and giving each entry to its circuit, a circuit's own limit, and the report's wording are tested by examples. A script runs logs of a million entries, which take 1 to 5 seconds and up to 200 MB.

The ranges of numbers and dates are checked as they're read. Freedom from crashes isn't proved: arithmetic that the compiler couldn't prove safe is checked at run time.
