# Notes

## Open questions
- Should ditto marks be caught in a row that leaves off its empty `grams` cell, such as `2026-03-03,roof-chiller,retired,"`? They then enclose only three commas, so the ticket's rule of four would lose the entry, against rules 5 and 14. So a quoted cell with a line break and three commas also rejects the log, if it has a comma at one end and a comma or a line break at the other, apart from spaces. The ticket asks for just the one rule.

## Rules that must always hold
1. Gas that I recover and put back into the same circuit never counts as leakage, and every other gram that I add does, including any in place of gas that I wrote off.
2. A top-up that takes a circuit over its limit always leaves it with an open repair, and one that doesn't never opens one.
3. A repair closes only after the work, a passed initial test and a passed follow-up test, in that order, with no failed test between them.
4. No refill extends a deadline or lifts a refusal, not even the one that ends a shutdown.
5. I'm never told that I may refill a circuit whose repair's next step or replacement is overdue, or that's retired.
6. A circuit that went over its limit stays on extra inspections until it's repaired, has had its quiet period, and passes an inspection.
7. Once a circuit has to be replaced, nothing that's logged later moves that date.
8. Once a repair's last follow-up date has passed, I'm never told that I may refill until the repair closes.
9. A follow-up test never closes a repair whose latest initial test came more than `follow_up_days` before a refill that left the circuit over its limit, not counting idle days.
10. A shutdown never gives a circuit more days with gas in it before a repair, test or inspection is overdue, and never lifts a refusal that's already in force.
11. While a circuit is shut down, no repair closes and its extra inspections never end. No idle day counts toward a quiet period.
12. Adding the top-up amount that I'm shown, or less, on that day never opens a repair or sets a replacement's deadline.
13. Adding one gram more always does one or the other, unless the amount shown is the circuit's capacity.
14. Ditto marks in one column never lose an entry, however it's spelled: each is counted, or the log is rejected.
15. No repair closes, and no extra inspections end, while more than half of a circuit's capacity is waiting to go back.
16. I'm never shown a top-up amount while refills are refused.

## Other rules
- The yearly rate is the leakage of the last 365 days over the circuit's capacity. A top-up is never scaled up to a year.
- A refill is allowed while a repair is open, until the step that's owed is overdue, since the follow-up test needs a charged circuit.
- The two required tests are an initial test after the work, and then a follow-up test. They may be on one day.
- A repeat leaker is one that goes over its limit again and again, or loses a large share of its capacity in a year. The firm sets the numbers.
- One day's entries are taken as written, even if they're out of order or one is logged twice. If gas that's put back is listed above its recovery, it all counts as leakage, and the recovered gas is left waiting.
- A deadline's own day is on time, and a rate that equals a limit isn't over it.
- Logged work, or any failed test or inspection, opens a repair if none is open, with the usual deadline and both tests. So work counts even if the recharge that shows the rate comes after it.
- A repair during which the rate never went over the limit starts no extra inspections, doesn't count toward replacement, and doesn't restart the count of leakage.
- However many refills are made under one repair, they count as one leak toward replacement.
- More work after an initial test needs a new initial test. Passing it again without new work doesn't move the follow-up test's date.
- An initial test that passes in turn, up to the repair's deadline, gives the follow-up test `follow_up_days`. So does the first one after the deadline, and that date is the repair's last. Later initial tests still count as the step owed, but the follow-up test keeps that last date, even if it has passed.
- A repair that's waiting for its follow-up test goes back to the work when a top-up has some leakage, leaves the rate since repair over the limit, and comes more than `follow_up_days` after the latest initial test that counted, not counting idle days. It's still the same repair. If the follow-up date that was missed is earlier than its deadline, that's its deadline from then on. Any other top-up leaves the step as it is.
- Late tests still close a repair. A late initial test allows refills again until the follow-up test is overdue.
- Up to the repair's deadline, new work or a failed test lifts the refusal for an overdue follow-up test.
- A verification test that passes out of turn, and a refill that should have been refused, are listed as lapses for good. The refill still counts as leakage.
- A shutdown lasts from a `shut_down` to the next `added`, even of the circuit's own gas. That entry is judged as on a running circuit. A shutdown moves no gas, and is itself no reason to refuse a refill.
- A day that a circuit spends wholly shut down is idle, once it's over. So the day of a `shut_down` isn't, nor is a day on which gas is added, nor the day that's asked for.
- Each idle day moves these dates a day later, unless they're before it: the repair's deadline, its follow-up date and last follow-up date, the last day for a top-up over the limit that calls for no new work, the next inspection, and the end of the quiet period. That includes dates set during the shutdown, and every rule here goes by the moved dates.
- The rate's 365 days, `repeat_days`, a replacement's deadline and the day that a repair opened keep to the calendar.
- During a shutdown, by the log's order, a follow-up test or an inspection that passes changes nothing. It's one lapse, even if it's also out of turn. One that fails opens a repair or sends it back to the work, but doesn't set the next inspection's date. Work, initial tests, recovery and write-offs count as usual.
- Outside a shutdown, a follow-up test or an inspection that passes while more than half of the capacity is waiting to go back is also one lapse, even if it's out of turn. An inspection that fails then still sets the next one's date.
- A shut-down circuit may be retired. Its dates then stop moving. A library caller still sees the shutdown's date, but the report leaves it out.
- If a refill is refused for several reasons, the one given is retirement, or else an overdue replacement.
- Whatever is added first replaces what was recovered from that circuit, however long ago and from whichever cylinder. Recovered gas waits until it's put back or written off.
- Writing gas off lowers the gas that hasn't been put back, which the top-up amount includes, and changes nothing else. It's never a lapse. Written-off gas isn't waiting to go back, so it keeps no test from counting.
- Putting back a circuit's own recovered gas isn't a refill, so it's no lapse while refills are refused.
- The top-up amount is for one more `added`, after the entries of the day that's asked for. It doesn't allow for later entries in the log, or for the most that a year's additions may come to.
- The first extra inspection is counted from the day that the rate went over the limit, unless one was due sooner. A verification test isn't an inspection.
- Any new repair starts the quiet period again. A missed inspection shows as overdue, but doesn't refuse refills or lengthen the quiet period.
- Advice to plan a replacement lapses as the leaks get older than `repeat_days`.
- Retiring a circuit closes no repair, but nothing more is owed on it, and only gas that's recovered or written off can be logged. Its replacement is a new circuit, with a new name.
- One impossible entry rejects the whole log, whatever day is asked for, since a standing without it could be wrong. That's an entry for an unknown circuit, one before its `since` or after its retirement, more recovered gas waiting to go back than the circuit can hold, one `added` of more than it can hold, more written off than is waiting, or a `shut_down` of a circuit that's already shut down. The earliest by date is the one that's named.
- Entries after the day that's asked for don't count, and the report says how many there are in the whole log. A circuit whose `since` is after that day is left out.
- Circuits' names have to match exactly, apart from spaces around a cell of the log. So a name in the firm's file can't begin or end with a space.
- An empty row is skipped however many cells it has, and a tab counts as a space there. Line numbers in messages still count it.
- A lone CR in a quoted cell is a line break. The header's cells and a circuit's name are checked for hidden entries like any other.
- So that nothing overflows, an amount is at most 1,000 tonnes, a circuit's additions in a year at most 100 million tonnes, a period at most 36,500 days, and a date no later than the year 9000.
