Standing on 2026-05-01

roof-chiller
  Refill      refused: its repair is overdue
  Leak rate   12.50% a year (5,000 g), limit 10.00%
  Shut down   since 2026-03-31, so the dates below assume a recharge today
  Owed        repair and initial test, OVERDUE, was due 2026-03-31 (opened 2026-03-01)
  Inspection  due 2026-06-29
  Schedule    extra, until a quiet period after the repair closes
  Outlook     keep

server-room
  Refill      allowed
  Leak rate   16.67% a year (2,000 g), limit 10.00%
  Shut down   since 2026-03-30, so the dates below assume a recharge today
  Owed        repair and initial test, due 2026-05-01 (opened 2026-03-01)
  Inspection  due 2026-06-30
  Schedule    extra, until a quiet period after the repair closes
  Outlook     keep

cold-store
  Refill      refused: its repair is overdue
  Leak rate   24.00% a year (6,000 g), limit 20.00%
  Owed        repair and initial test, OVERDUE, was due 2026-04-01 (opened 2026-03-01)
  Inspection  due 2026-05-31
  Schedule    extra, until a quiet period after the repair closes
  Outlook     keep
