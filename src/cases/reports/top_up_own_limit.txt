Standing on 2026-06-01
Not counted: 1 later entry in the log

roof-chiller
  Refill      allowed
  Leak rate   3.75% a year (1,500 g), limit 10.00%
  Top-up      up to 2,500 g may be added today without starting a repair or a replacement
  Owed        no repair or test
  Inspection  due 2027-02-01
  Schedule    normal
  Outlook     keep

server-room
  Refill      allowed
  Leak rate   0.00% a year (0 g), limit 10.00%
  Top-up      up to 1,200 g may be added today without starting a repair or a replacement
  Owed        no repair or test
  Inspection  due 2027-02-01
  Schedule    normal
  Outlook     keep

cold-store
  Refill      allowed
  Leak rate   0.77% a year (95 g), limit 7.25%
  Top-up      up to 800 g may be added today without starting a repair or a replacement
  Owed        no repair or test
  Inspection  due 2027-02-01
  Schedule    normal
  Outlook     keep
