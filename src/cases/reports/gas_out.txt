Standing on 2026-03-08

roof-chiller
  Refill      allowed
  Leak rate   12.50% a year (5,000 g), limit 10.00%
  Recovered   38,000 g hasn't been put back
  Owed        follow-up test, due 2026-03-12 (opened 2026-03-01)
  Inspection  due 2026-05-30
  Schedule    extra, until a quiet period after the repair closes
  Outlook     keep
  Lapse       2026-03-03: follow-up test didn't count, as most of the gas was out

server-room
  Refill      allowed
  Leak rate   12.50% a year (1,500 g), 0.00% since repair, limit 10.00%
  Recovered   6,000 g hasn't been put back
  Top-up      up to 7,200 g may be added today without starting a repair or a replacement
  Owed        no repair or test
  Inspection  due 2026-05-30
  Schedule    extra, until an inspection passes on or after 2027-03-04
  Outlook     keep
  Lapse       2026-03-03: follow-up test didn't count, as most of the gas was out

cold-store
  Refill      allowed
  Leak rate   0.00% a year (0 g), limit 20.00%
  Recovered   23,999 g hasn't been put back
  Top-up      up to 25,000 g may be added today without starting a repair or a replacement
  Owed        no repair or test
  Inspection  due 2027-02-03
  Schedule    normal
  Outlook     keep
  Lapse       2026-03-03: inspection didn't count, as the circuit was shut down
  Lapse       2026-03-05: inspection didn't count, as most of the gas was out
  Lapse       2026-03-06: follow-up test didn't count, as most of the gas was out
