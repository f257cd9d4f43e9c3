Standing on 2026-03-05

Roof, north
  Refill      allowed
  Leak rate   1.25% a year (500 g), limit 10.00%
  Top-up      up to 3,500 g may be added today without starting a repair or a replacement
  Owed        no repair or test
  Inspection  due 2027-02-01
  Schedule    normal
  Outlook     keep
