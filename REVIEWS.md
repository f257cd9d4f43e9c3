# Reviews

## 2027-01-08, at a237074
**No bug found.**

### What was tried
- Whole reports of the built command, against a day-by-day model of the rules in README.md and NOTES.md: 30,000 random circuits under 300 policies, with shuffled days, reordered columns, CR LF, empty rows, notes of several lines and odd names. All agreed.
- Odd files: byte-order marks, bare CRs, ditto and inch marks, repeated columns and JSON keys, a log joined to itself, malformed grams, dates and percentages, other encodings, a pipe and a full disk. Each was read rightly or rejected with a message, apart from 8 below.
- Logs of a million entries: all lapses, all on one day, with long notes, and over 200,000 circuits. They took at most 7 s and 330 MB.
- README's library example, `logbook.parse` and `fleet.survey`, from another project by `stet add`.

### For the owner to decide
None of these is against README.md or NOTES.md, but each could hurt a user. All were seen on `roof-chiller` in example/firm.json (40,000 g, limit 10%). Dates are in 2026 unless a year is given.

1. **A shutdown needs no recovery, and has no end.** `03-01 added 5000`, `03-02 shut_down`. On 2027-01-08 refills are allowed and the repair that was due on 03-31 is "due 2027-02-05", though no gas was ever taken out. Should a `shut_down` with nothing recovered be flagged?
2. **A repair can close on an empty circuit.** `03-01 added 5000`, then on 03-02 `recovered 38000`, `repaired` and `initial_passed`, and `03-03 follow_up_passed`. The repair closes with no lapse. Logging `shut_down` prevents that, but `added 1` before the test undoes it, with 37,999 g still out.
3. **Closing a repair forgives leakage that came after its work.** `03-01 added 5000`, `03-02 repaired` and `initial_passed`, `03-05 added 15000`, `03-11 added 15000`, `03-12 follow_up_passed` gives "0.00% since repair", nothing owed and "keep". And only the initial test's age is limited, not the work's: `03-01 added 5000`, `03-02 repaired`, 9,000 g on each of 03-25 and 08-01, and both tests on 11-01 close the repair on March's work.
4. **A day's entries in the wrong order, or logged twice, give a wrong rate with no warning.** `03-01 added 38000` above `03-01 recovered 38000`, as when two sheets are merged, shows 95% and opens a repair. `03-01 recovered 15000` twice, `03-01 added 15000` and `09-01 added 14000` shows 0% where 35% leaked. The only sign is the `Recovered` line.
5. **A failed test lifts a refusal.** `03-01 added 5000`, `03-02 repaired` and `initial_passed` is refused on 03-20, as the follow-up test is overdue. Add `03-20 follow_up_failed`, which shows that it still leaks, and refills are allowed until 03-31.
6. **The `Top-up` line of a circuit whose replacement is overdue** (the open question in NOTES.md). With all 40,000 g recovered, the report says "Refill refused" and then "up to 40,000 g may be added today", without saying that this means its own gas. With 35,000 g recovered it has no such line, though that gas may go back too. The ticket asks for the line in both cases.
7. **One circuit's entry can stop every circuit's report.** Emptying an overcharged circuit, as `03-01 recovered 40500` and `03-01 written_off 500`, rejects the whole log, since that's more than the capacity.
8. **Some damaged amounts are read as smaller ones.** Under the header `date,circuit,event,grams,note`, the row `2026-06-01,roof-chiller,added,5,000` counts as 5 g. A file that's cut short in its last cell, from `4500` to `45`, counts as 45 g.
9. **Missed inspections never refuse a refill.** With an empty log, refills are still allowed in 2036, nine years after the first inspection was due.
