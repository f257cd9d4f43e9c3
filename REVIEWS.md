# Reviews

## 2027-01-08, at a237074
**No bug found.**

### What was tried
- Whole reports of the built command, against a day-by-day model of the rules in README.md and NOTES.md: 30,000 random circuits under 300 policies, with shuffled days, reordered columns, CR LF, empty rows, notes of several lines and odd names. All agreed.
- Odd files: byte-order marks, bare CRs, ditto and inch marks, repeated columns and JSON keys, a log joined to itself, malformed grams, dates and percentages, other encodings, a pipe and a full disk. Each was read rightly or rejected with a message, apart from 8 below.
- Logs of a million entries: all lapses, all on one day, with long notes, and over 200,000 circuits. They took at most 7 s and 330 MB.
- README's library example, `logbook.parse` and `fleet.survey`, from another project by `stet add`.

### For the owner to decide
None of these is against README.md or NOTES.md, but each could hurt a user. All were seen on `roof-chiller` in example/firm.json (40,000 g, limit 10%). Dates are in 2026 unless a year is given.

1. **A shutdown needs no recovery, and has no end.** `03-01 added 5000`, `03-02 shut_down`. On 2027-01-08 refills are allowed and the repair that was due on 03-31 is "due 2027-02-05", though no gas was ever taken out. Should a `shut_down` with nothing recovered be flagged?
2. **A repair can close on an empty circuit.** `03-01 added 5000`, then on 03-02 `recovered 38000`, `repaired` and `initial_passed`, and `03-03 follow_up_passed`. The repair closes with no lapse. Logging `shut_down` prevents that, but `added 1` before the test undoes it, with 37,999 g still out.
3. **Closing a repair forgives leakage that came after its work.** `03-01 added 5000`, `03-02 repaired` and `initial_passed`, `03-05 added 15000`, `03-11 added 15000`, `03-12 follow_up_passed` gives "0.00% since repair", nothing owed and "keep". And only the initial test's age is limited, not the work's: `03-01 added 5000`, `03-02 repaired`, 9,000 g on each of 03-25 and 08-01, and both tests on 11-01 close the repair on March's work.
4. **A day's entries in the wrong order, or logged twice, give a wrong rate with no warning.** `03-01 added 38000` above `03-01 recovered 38000`, as when two sheets are merged, shows 95% and opens a repair. `03-01 recovered 15000` twice, `03-01 added 15000` and `09-01 added 14000` shows 0% where 35% leaked. The only sign is the `Recovered` line.
5. **A failed test lifts a refusal.** `03-01 added 5000`, `03-02 repaired` and `initial_passed` is refused on 03-20, as the follow-up test is overdue. Add `03-20 follow_up_failed`, which shows that it still leaks, and refills are allowed until 03-31.
6. **The `Top-up` line of a circuit whose replacement is overdue** (the open question in NOTES.md). With all 40,000 g recovered, the report says "Refill refused" and then "up to 40,000 g may be added today", without saying that this means its own gas. With 35,000 g recovered it has no such line, though that gas may go back too. The ticket asks for the line in both cases.
7. **One circuit's entry can stop every circuit's report.** Emptying an overcharged circuit, as `03-01 recovered 40500` and `03-01 written_off 500`, rejects the whole log, since that's more than the capacity.
8. **Some damaged amounts are read as smaller ones.** Under the header `date,circuit,event,grams,note`, the row `2026-06-01,roof-chiller,added,5,000` counts as 5 g. A file that's cut short in its last cell, from `4500` to `45`, counts as 45 g.
9. **Missed inspections never refuse a refill.** With an empty log, refills are still allowed in 2036, nine years after the first inspection was due.

## 2027-01-08, at 1efaf04
**One bug found.** This review looked where the one above didn't.

### Bug: ditto marks hide an entry, with no warning, if the log's dates have a time
The command reads `2026-03-03 00:00:00`, which is how a database or a spreadsheet may export a date, as 2026-03-03. Take this log, in which the technician's name is repeated by ditto marks:

```text
date,circuit,event,grams,technician
2026-03-01 00:00:00,roof-chiller,added,100,Ana
2026-03-02 00:00:00,roof-chiller,added,100,"
2026-03-03 00:00:00,roof-chiller,added,5000,"
```

Run `tmp/main example/firm.json LOG --on 2026-06-01 --circuit roof-chiller`.

- **The right answer** is to reject the log. NOTES.md says that a quoted cell of several lines with a date and an event "is taken for an entry that stray quotes have hidden, and the log is rejected". Without the times it is, with "line 3: a quote runs on past this line, and hides another entry". With `Ana` in place of each ditto mark, the report has 13.00% (5,200 g), a repair that was due on 2026-04-02, and refills refused.
- **The program** loses the 5,000 g, prints no warning, and exits with 0. So a circuit whose repair is overdue is cleared for a refill, against rules 1, 2 and 5 of NOTES.md:

```text
  Refill      allowed
  Leak rate   0.50% a year (200 g), limit 10.00%
  Top-up      up to 3,800 g may be added today without starting a repair or a replacement
  Owed        no repair or test
```

Dates that end in `T00:00:00` or ` 00:00:00.000` are read as dates too, and `T00:00:00` was also seen to lose the entry.

### What else was tried
- 6,000 random logs in the spellings that the reader accepts (midnight times, `+5000`, `5000.0`, `05000`, padding, any order of columns), with and without ditto marks, each against its plain form. The 231 wrong reports all had both times and ditto marks.
- Odd and repeated `--on` and `--circuit`, today's date under twelve `TZ` settings, files behind links, a file name that isn't UTF-8, a closed output, and the report piped back in as a log.
- Limits from 0 to the largest, on capacities of 1 g and 1,000 tonnes. Names in Persian, Hebrew and emoji.
- Other large shapes: 16,384 and 200,000 columns, a million empty rows, an 18 MB cell, an unclosed quote above a million rows, numbers of 3 million digits, and 1,500 circuits topped up daily for 700 days. The slowest took 5 s.
- The library, asked for a standing after each of 100,000 entries, with and without lapses. Both took 0.6 s, and an earlier standing kept its own lapses.

### For the owner to decide
These go on from the list above, with the same circuit and year. None is against README.md or NOTES.md.

10. **Some repairs can only be closed by a lapse.** `03-01 added 5000`, `04-05 repaired` and `initial_passed`, then the charge is lost: `04-20 shut_down` with nothing to recover, and `04-25 repaired` and `initial_passed`. The last follow-up date, 04-15, has passed, so refills are refused until a follow-up test passes. But that test doesn't count until gas is added. `04-26 added 40000` and `04-27 follow_up_passed` close the repair, with a lapse for good.
11. **A new threshold rejudges the past.** `03-01 added 3000` and `06-01 added 500` are within 10%. Lower the limit to 5% on 2027-01-08, and a repair has been overdue since 03-31, refills are refused, and June's top-up is a lapse. Putting it back to 10% clears all three.
12. **An `added` far above the capacity isn't questioned,** though such a `recovered` is. `03-01 added 400000`, a slip for 40000 or 4000, shows 1000% and sets a replacement's deadline.
13. **The rate takes no account of how long a loss took.** 4,000 g lost in the two days after `since` owes nothing. 4,500 g lost over three years (`2029-02-01 added 4500`) shows "11.25% a year" and opens a repair.
14. **Recovered gas waits for ever.** `03-01 recovered 5000` and `2030-03-01 added 9000` count as 4,000 g of leakage, and open no repair.
15. **The check for hidden entries errs both ways, even with plain dates.** Ditto marks hide an entry with no warning if it's also mistyped, as with `Added` or `02/03/2026`. And a real note of two lines, `Valve, repaired, 2026-02-20` and `see sheet`, rejects the whole log.
