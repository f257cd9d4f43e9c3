Standing on 2027-03-04

roof-chiller
  Refill      allowed
  Leak rate   0.00% a year (0 g), limit 10.00%
  Top-up      up to 4,000 g may be added today without starting a repair or a replacement
  Owed        no repair or test
  Inspection  due 2027-06-02
  Schedule    extra, until an inspection passes on or after 2028-03-01
  Outlook     keep

server-room
  Refill      refused: its replacement is overdue
  Leak rate   0.00% a year (0 g), limit 10.00%
  Shut down   since 2026-03-03, so the dates below assume a recharge today
  Owed        repair and initial test, due 2027-03-31 (opened 2026-03-01)
  Inspection  due 2027-05-30
  Schedule    extra, until a quiet period after the repair closes
  Outlook     replace, OVERDUE, was due 2027-03-02
