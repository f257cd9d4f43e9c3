Standing on 2026-04-01

roof-chiller
  Refill      allowed
  Leak rate   12.50% a year (5,000 g), limit 10.00%
  Shut down   since 2026-03-07, so the dates below assume a recharge today
  Owed        follow-up test, due 2026-04-08 (opened 2026-03-01)
  Inspection  due 2026-06-23
  Schedule    extra, until a quiet period after the repair closes
  Outlook     keep
  Lapse       2026-03-07: follow-up test didn't count, as the circuit was shut down
  Lapse       2026-03-20: inspection didn't count, as the circuit was shut down

server-room
  Refill      allowed
  Leak rate   0.00% a year (0 g), limit 10.00%
  Shut down   since 2026-03-01, so the dates below assume a recharge today
  Owed        repair and initial test, due 2026-05-01 (opened 2026-03-15)
  Inspection  due 2027-03-03
  Schedule    normal
  Outlook     keep
  Lapse       2026-03-10: follow-up test didn't count, as the circuit was shut down
