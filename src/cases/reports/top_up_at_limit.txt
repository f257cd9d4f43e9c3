Standing on 2026-06-01

at-limit
  Refill      allowed
  Leak rate   10.00% a year (4,000 g), limit 10.00%
  Top-up      any gas added today would start a repair or a replacement
  Owed        no repair or test
  Inspection  due 2027-02-01
  Schedule    normal
  Outlook     keep

one-under
  Refill      allowed
  Leak rate   10.00% a year (3,999 g), limit 10.00%
  Top-up      up to 1 g may be added today without starting a repair or a replacement
  Owed        no repair or test
  Inspection  due 2027-02-01
  Schedule    normal
  Outlook     keep

one-over
  Refill      allowed
  Leak rate   10.01% a year (4,001 g), limit 10.00%
  Owed        repair and initial test, due 2026-07-01 (opened 2026-06-01)
  Inspection  due 2026-08-30
  Schedule    extra, until a quiet period after the repair closes
  Outlook     keep

failed
  Refill      allowed
  Leak rate   0.00% a year (0 g), limit 10.00%
  Owed        repair and initial test, due 2026-06-19 (opened 2026-05-20)
  Inspection  due 2027-05-20
  Schedule    normal
  Outlook     keep
