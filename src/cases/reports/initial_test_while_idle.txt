Standing on 2026-07-01

roof-chiller
  Refill      allowed
  Leak rate   17.50% a year (7,000 g), limit 10.00%
  Owed        follow-up test, due 2026-07-11 (opened 2026-03-01)
  Inspection  due 2026-09-19
  Schedule    extra, until a quiet period after the repair closes
  Outlook     keep
