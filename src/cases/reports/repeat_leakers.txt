Standing on 2028-02-29

three-leaks
  Refill      refused: its replacement is overdue
  Leak rate   1.00% a year (400 g), limit 10.00%
  Owed        no repair or test
  Inspection  OVERDUE, was due 2026-05-30
  Schedule    extra, until an inspection passes on or after 2027-09-01
  Outlook     replace, OVERDUE, was due 2027-09-01
  Lapse       2027-09-02: 100 g added although refills were refused (its replacement is overdue)

two-old
  Refill      allowed
  Leak rate   0.00% a year (0 g), limit 10.00%
  Top-up      up to 4,000 g may be added today without starting a repair or a replacement
  Owed        no repair or test
  Inspection  OVERDUE, was due 2026-05-30
  Schedule    extra, until an inspection passes on or after 2027-06-01
  Outlook     keep

two-recent
  Refill      allowed
  Leak rate   0.00% a year (0 g), limit 10.00%
  Top-up      up to 4,000 g may be added today without starting a repair or a replacement
  Owed        no repair or test
  Inspection  OVERDUE, was due 2026-05-31
  Schedule    extra, until an inspection passes on or after 2027-06-01
  Outlook     repeat leaker, plan its replacement
