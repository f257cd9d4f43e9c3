# Notes

## Rules that must always hold
1. Gas that I recover and put back into the same circuit never counts as leakage, and every other gram that I add does, including any in place of gas that I wrote off.
2. A top-up that takes a circuit over its limit always leaves it with an open repair, and one that doesn't never opens one.
3. A repair closes only after the work, a passed initial test and a passed follow-up test, in that order, with no failed test between them.
4. No refill extends a deadline or lifts a refusal, not even the one that ends a shutdown.
5. I'm never told that I may refill, or shown a top-up amount, for a circuit whose repair's next step or replacement is overdue, or that's retired.
6. A circuit that went over its limit stays on extra inspections until it's repaired, has had its quiet period, and passes an inspection.
7. Once a circuit has to be replaced, nothing that's logged later moves that date.
8. Once a repair's last follow-up date has passed, I'm never told that I may refill until the repair closes.
9. A follow-up test never closes a repair whose latest initial test came more than `follow_up_days` before a refill that left the circuit over its limit, not counting idle days.
10. A shutdown never gives a circuit more days with gas in it before a repair, test or inspection is overdue, and never lifts a refusal that's already in force. No idle day counts toward a quiet period.
11. No repair closes, and no extra inspections end, while a circuit is shut down or more than half of its capacity is waiting to go back.
12. Adding the top-up amount that I'm shown, or less, on that day never opens a repair or sets a replacement's deadline. One gram more always does one or the other, unless the amount is the circuit's capacity.
13. Ditto marks in one column never lose an entry, however it's spelled: each is counted, or the log is rejected.

## Other rules

### Gas
- Whatever is added first replaces what was recovered from that circuit, however long ago and from whichever cylinder. A write-off only lowers the gas that's waiting to go back, so it's never a lapse, and takes back no leakage that's already counted.
- A top-up is never scaled up to a year. A rate is rounded up to a hundredth of a percent, and one that equals a limit isn't over it.
- The top-up amount is for one more `added`, after the entries of the day that's asked for. It doesn't allow for later entries in the log, or for the most that a year's additions may come to. It keeps to `chronic_percent` only until the circuit has to be replaced. It's only advice, so a larger top-up isn't a lapse for being larger.

### Repairs
- A deadline's own day is on time. Both tests may be on one day, and late tests still close a repair.
- Logged work, or any failed test or inspection, opens a repair if none is open, with the usual deadline and both tests. So work counts even if the recharge that shows the rate comes after it.
- A repair during which the rate never went over the limit starts no extra inspections, doesn't count toward replacement, and doesn't restart the count of leakage.
- A failed test or inspection sends a repair back to the work, and more work needs a new initial test. Up to the repair's deadline, either one lifts the refusal for an overdue follow-up test.
- An initial test that passes in turn gives the follow-up test `follow_up_days`, and allows refills until then. The first one after the repair's deadline sets its last follow-up date. Later ones still count as the step owed, but the follow-up test keeps that date, even if it has passed.
- A repair that's waiting for its follow-up test goes back to the work when a top-up has some leakage, leaves the rate since repair over the limit, and comes more than `follow_up_days` after the latest initial test that counted. If the follow-up date that was missed is earlier than the repair's deadline, that's its deadline from then on. Work that's still waiting for its initial test counts however old it is.

### Refusals and lapses
- If a refill is refused for several reasons, the one given is retirement, or else an overdue replacement.
- A refill that should have been refused still counts as leakage. Putting back a circuit's own recovered gas isn't a refill, so it's no lapse.
- A test that passes but doesn't count changes nothing, and is one lapse. Its reason is a shutdown, or else the gas that's out, or else that it's out of turn. Lapses are listed for good.

### Inspections and replacement
- The first extra inspection is counted from the day that the rate went over the limit, unless one was due sooner. An initial or follow-up test isn't an inspection.
- An inspection that fails sets the next one's date, unless the circuit is shut down.
- Any new repair starts the quiet period again. A missed inspection shows as overdue, but doesn't lengthen the quiet period.
- However many refills are made under one repair, they count as one leak toward replacement. Advice to plan a replacement ends as the leaks get older than `repeat_days`.
- Retiring a circuit closes no repair, but nothing more is owed on it, and only gas that's recovered or written off can be logged. Its replacement is a new circuit, with a new name.

### Shutdowns
- A day that a circuit spends wholly shut down is idle, once it's over. So the day of a `shut_down` isn't, nor is a day on which gas is added, nor the day that's asked for. The `added` that ends a shutdown is judged as on a running circuit.
- The dates that an idle day moves are the repair's deadline, its follow-up date and last follow-up date, the last day for a top-up over the limit that calls for no new work, the next inspection, and the end of the quiet period. That includes dates set during the shutdown, and every rule here goes by the moved dates. The rate's 365 days, `repeat_days`, a replacement's deadline and the day that a repair opened keep to the calendar.
- Work, initial tests, recovery, write-offs and any test that fails count during a shutdown. A shutdown itself moves no gas, and gas that's out with no `shut_down` moves no date.
- A shut-down circuit may be retired. Its dates then stop moving. A library caller still sees the shutdown's date, but the report leaves it out.

### The log
- One day's entries are taken as written, even if they're out of order or one is logged twice. If gas that's put back is listed above its recovery, it all counts as leakage, and the recovered gas is left waiting.
- An entry is impossible if it's for an unknown circuit, comes before its `since` or after its retirement, shuts down a circuit that's already shut down, or writes off more than is waiting. So is one `added` of more than the circuit can hold, however much gas is waiting, and a recovery that leaves more than that waiting. The earliest by date is the one that's named.
- A circuit can hold a quarter more than its capacity, rounded down to whole grams. Several `added` entries may come to more than that.
- Entries after the day that's asked for don't count, and the report says how many there are in the whole log. A circuit whose `since` is after that day is left out.
- Circuits' names have to match exactly, apart from spaces around a cell of the log. So a name in the firm's file can't begin or end with a space.
- A row below the header whose cells are all empty, spaces or tabs is skipped, however many it has. Line numbers in messages still count it.
- A quoted cell with a line break and only three commas also rejects the log if, apart from spaces, it has a comma at one end and a comma or a line break at the other. That's how ditto marks hide a row that leaves off its empty `grams`. A lone CR in a quoted cell is a line break, and the header's cells and a circuit's name are checked like any other.
- So that nothing overflows, an amount is at most 1,000 tonnes, a circuit's additions in a year at most 100 million tonnes, a period at most 36,500 days, and a date no later than the year 9000.
