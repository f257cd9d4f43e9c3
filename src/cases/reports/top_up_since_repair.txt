Standing on 2026-06-01

was-over
  Refill      allowed
  Leak rate   17.50% a year (7,000 g), 2.50% since repair, limit 10.00%
  Top-up      up to 3,000 g may be added today without starting a repair or a replacement
  Owed        no repair or test
  Inspection  OVERDUE, was due 2026-05-30
  Schedule    extra, until an inspection passes on or after 2027-03-05
  Outlook     keep

never-over
  Refill      allowed
  Leak rate   7.50% a year (3,000 g), limit 10.00%
  Top-up      up to 1,000 g may be added today without starting a repair or a replacement
  Owed        no repair or test
  Inspection  due 2027-02-01
  Schedule    normal
  Outlook     keep
