Standing on 2026-03-25

roof-chiller
  Refill      allowed
  Leak rate   12.50% a year (5,000 g), limit 10.00%
  Owed        follow-up test, due 2026-03-26 (opened 2026-03-01)
  Inspection  due 2026-06-13
  Schedule    extra, until a quiet period after the repair closes
  Outlook     keep
  Lapse       2026-03-15: 5,000 g added although refills were refused (its repair is overdue)
