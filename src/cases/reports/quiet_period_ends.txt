Standing on 2027-03-01

on-the-day
  Refill      allowed
  Leak rate   0.00% a year (0 g), limit 10.00%
  Top-up      up to 4,000 g may be added today without starting a repair or a replacement
  Owed        no repair or test
  Inspection  due 2028-02-29
  Schedule    normal
  Outlook     keep

a-day-early
  Refill      allowed
  Leak rate   0.00% a year (0 g), limit 10.00%
  Top-up      up to 4,000 g may be added today without starting a repair or a replacement
  Owed        no repair or test
  Inspection  due 2027-05-29
  Schedule    extra, until an inspection passes on or after 2027-03-01
  Outlook     keep
