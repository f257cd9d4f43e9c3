Standing on 2026-06-01

roof-chiller
  Refill      allowed
  Leak rate   0.75% a year (300 g), limit 10.00%
  Top-up      up to 3,700 g may be added today without starting a repair or a replacement
  Owed        no repair or test
  Inspection  due 2027-02-01
  Schedule    normal
  Outlook     keep

server-room
  Refill      allowed
  Leak rate   0.00% a year (0 g), limit 10.00%
  Top-up      up to 1,200 g may be added today without starting a repair or a replacement
  Owed        no repair or test
  Inspection  due 2027-02-01
  Schedule    normal
  Outlook     keep

cold-store
  Refill      allowed
  Leak rate   0.00% a year (0 g), limit 20.00%
  Top-up      up to 5,000 g may be added today without starting a repair or a replacement
  Owed        no repair or test
  Inspection  due 2027-02-01
  Schedule    normal
  Outlook     keep
