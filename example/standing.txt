Standing on 2027-01-08

roof-chiller
  Refill      refused: its repair is overdue
  Leak rate   11.25% a year (4,500 g), limit 10.00%
  Owed        initial test, OVERDUE, was due 2026-12-16 (opened 2026-11-16)
  Inspection  due 2027-02-01
  Schedule    extra, until a quiet period after the repair closes
  Outlook     keep
  Lapse       2026-12-03: follow-up test didn't count, as it wasn't the step owed

server-room
  Refill      allowed
  Leak rate   0.00% a year (0 g), limit 10.00%
  Top-up      up to 1,200 g may be added today without starting a repair or a replacement
  Owed        no repair or test
  Inspection  due 2027-02-01
  Schedule    normal
  Outlook     keep

cold-store
  Refill      allowed
  Leak rate   46.00% a year (11,500 g), 0.00% since repair, limit 20.00%
  Top-up      up to 5,000 g may be added today without starting a repair or a replacement
  Owed        no repair or test
  Inspection  due 2027-03-21
  Schedule    extra, until an inspection passes on or after 2027-10-12
  Outlook     repeat leaker, plan its replacement
