Standing on 2026-05-01

roof-chiller
  Refill      refused: the circuit is retired
  Leak rate   0.00% a year (0 g), limit 10.00%
  Recovered   40,000 g hasn't been put back

server-room
  Refill      allowed
  Leak rate   0.00% a year (0 g), limit 10.00%
  Top-up      up to 1,200 g may be added today without starting a repair or a replacement
  Owed        no repair or test
  Inspection  due 2027-03-03
  Schedule    normal
  Outlook     keep
