Standing on 2026-04-21

roof-chiller
  Refill      refused: its repair is overdue
  Leak rate   15.00% a year (6,000 g), limit 10.00%
  Owed        follow-up test, OVERDUE, was due 2026-04-20 (opened 2026-03-01)
  Inspection  due 2026-05-30
  Schedule    extra, until a quiet period after the repair closes
  Outlook     keep
