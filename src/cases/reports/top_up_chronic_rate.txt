Standing on 2026-06-01

near-chronic
  Refill      allowed
  Leak rate   122.00% a year (12,200 g), 0.00% since repair, limit 10.00%
  Top-up      up to 300 g may be added today without starting a repair or a replacement
  Owed        no repair or test
  Inspection  OVERDUE, was due 2026-05-30
  Schedule    extra, until an inspection passes on or after 2027-04-05
  Outlook     repeat leaker, plan its replacement

at-chronic
  Refill      allowed
  Leak rate   125.00% a year (12,500 g), 0.00% since repair, limit 10.00%
  Top-up      any gas added today would start a repair or a replacement
  Owed        no repair or test
  Inspection  OVERDUE, was due 2026-05-30
  Schedule    extra, until an inspection passes on or after 2027-04-05
  Outlook     repeat leaker, plan its replacement

to-replace
  Refill      allowed
  Leak rate   125.01% a year (12,501 g), 0.00% since repair, limit 10.00%
  Top-up      up to 1,000 g may be added today without starting a repair or a replacement
  Owed        no repair or test
  Inspection  OVERDUE, was due 2026-05-30
  Schedule    extra, until an inspection passes on or after 2027-04-05
  Outlook     replace, due 2027-04-01
