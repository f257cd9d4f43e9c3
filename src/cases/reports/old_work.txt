Standing on 2026-11-02

roof-chiller
  Refill      refused: its repair is overdue
  Leak rate   50.00% a year (20,000 g), limit 10.00%
  Owed        repair and initial test, OVERDUE, was due 2026-03-11 (opened 2026-03-01)
  Inspection  due 2027-01-31
  Schedule    extra, until a quiet period after the repair closes
  Outlook     keep
  Lapse       2026-11-02: 20,000 g added although refills were refused (its repair is overdue)
  Lapse       2026-11-02: follow-up test didn't count, as it wasn't the step owed
