Standing on 2026-03-02

roof-chiller
  Refill      allowed
  Leak rate   0.00% a year (0 g), limit 10.00%
  Recovered   40,000 g hasn't been put back
  Top-up      up to 40,000 g may be added today without starting a repair or a replacement
  Owed        no repair or test
  Inspection  due 2027-02-01
  Schedule    normal
  Outlook     keep

server-room
  Refill      allowed
  Leak rate   0.00% a year (0 g), limit 10.00%
  Recovered   15,000 g hasn't been put back
  Top-up      up to 12,000 g may be added today without starting a repair or a replacement
  Owed        no repair or test
  Inspection  due 2027-02-01
  Schedule    normal
  Outlook     keep

cold-store
  Refill      allowed
  Leak rate   125.40% a year (31,353 g), limit 20.00%
  Owed        repair and initial test, due 2026-03-31 (opened 2026-03-01)
  Inspection  due 2026-05-30
  Schedule    extra, until a quiet period after the repair closes
  Outlook     replace, due 2027-03-01
