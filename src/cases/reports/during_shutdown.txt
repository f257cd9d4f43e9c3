Standing on 2026-06-01

roof-chiller
  Refill      allowed
  Leak rate   12.50% a year (5,000 g), limit 10.00%
  Recovered   38,000 g hasn't been put back
  Shut down   since 2026-03-10, so the dates below assume a recharge today
  Owed        repair and initial test, due 2026-06-21 (opened 2026-03-01)
  Inspection  due 2026-08-20
  Schedule    extra, until a quiet period after the repair closes
  Outlook     keep
