Standing on 2027-04-01

roof-chiller
  Refill      refused: its replacement is overdue
  Leak rate   0.00% a year (0 g), limit 10.00%
  Recovered   40,000 g hasn't been put back
  Owed        no repair or test
  Inspection  OVERDUE, was due 2026-05-30
  Schedule    extra, until an inspection passes on or after 2027-03-03
  Outlook     replace, OVERDUE, was due 2027-03-02

server-room
  Refill      refused: its replacement is overdue
  Leak rate   10.00% a year (1,200 g), limit 10.00%
  Owed        no repair or test
  Inspection  OVERDUE, was due 2026-05-30
  Schedule    extra, until an inspection passes on or after 2027-03-03
  Outlook     replace, OVERDUE, was due 2027-03-02

cold-store
  Refill      allowed
  Leak rate   0.00% a year (0 g), limit 20.00%
  Top-up      up to 5,000 g may be added today without starting a repair or a replacement
  Owed        no repair or test
  Inspection  OVERDUE, was due 2026-06-29
  Schedule    extra, until an inspection passes on or after 2027-04-02
  Outlook     replace, due 2027-04-01
