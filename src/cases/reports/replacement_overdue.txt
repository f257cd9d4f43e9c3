Standing on 2027-03-02

server-room
  Refill      refused: its replacement is overdue
  Leak rate   0.00% a year (0 g), limit 10.00%
  Owed        no repair or test
  Inspection  OVERDUE, was due 2026-05-30
  Schedule    extra, until an inspection passes on or after 2027-03-05
  Outlook     replace, OVERDUE, was due 2027-03-01
