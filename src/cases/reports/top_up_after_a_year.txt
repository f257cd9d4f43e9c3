Standing on 2027-03-10

a-year-ago
  Refill      allowed
  Leak rate   0.00% a year (0 g), limit 10.00%
  Top-up      up to 4,000 g may be added today without starting a repair or a replacement
  Owed        no repair or test
  Inspection  OVERDUE, was due 2027-02-01
  Schedule    normal
  Outlook     keep

a-day-later
  Refill      allowed
  Leak rate   7.50% a year (3,000 g), limit 10.00%
  Top-up      up to 1,000 g may be added today without starting a repair or a replacement
  Owed        no repair or test
  Inspection  OVERDUE, was due 2027-02-01
  Schedule    normal
  Outlook     keep
