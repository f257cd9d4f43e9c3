Standing on 2026-03-10
Not counted: 2 later entries in the log

roof-chiller
  Refill      allowed
  Leak rate   12.50% a year (5,000 g), limit 10.00%
  Owed        initial test, due 2026-03-31 (opened 2026-03-01)
  Inspection  due 2026-05-30
  Schedule    extra, until a quiet period after the repair closes
  Outlook     keep
  Lapse       2026-03-02: initial test didn't count, as it wasn't the step owed
