# Notes

## Open questions
SPEC.md is a short brief, so these were decided without the owner.

1. **How is a yearly rate worked out?** As the leakage of the last 365 days over the circuit's capacity. Some regulators instead scale the latest top-up to a year, which flags a fast leak sooner, but has no answer for a first top-up or for two on one day.
2. **Does recovered gas ever stop counting as put back?** No. Whatever is added first replaces what was recovered from that circuit, however long ago and from whichever cylinder. So gas that's taken out for good, as after an overcharge, hides that much later leakage.
3. **Is a refill allowed while a repair is open?** Yes, until the step that's owed is overdue, since the follow-up test needs a charged circuit. A firm that bans every refill before the repair needs a stricter rule.
4. **Which are "both required tests"?** An initial test after the work, and then a follow-up test. They may be on one day.
5. **What makes a repeat leaker?** Going over its limit again and again, or losing a large share of its capacity in a year. The firm sets the numbers. None of them is built in.

## Rules that must always hold
1. Gas that I recover and put back into the same circuit never counts as leakage, and every other gram that I add does.
2. A top-up that takes a circuit over its limit always leaves it with an open repair, and one that doesn't never opens one.
3. A repair closes only after the work, a passed initial test and a passed follow-up test, in that order, with no failed test between them.
4. Another refill never extends an open deadline.
5. I'm never told that I may refill a circuit whose repair or replacement is overdue, or that's retired.
6. A circuit that went over its limit stays on extra inspections until it's repaired, has had its quiet period, and passes an inspection.
7. Once a circuit has to be replaced, nothing that's logged later moves that date.
