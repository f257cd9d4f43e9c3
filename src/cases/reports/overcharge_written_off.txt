Standing on 2030-03-01

server-room
  Refill      allowed
  Leak rate   25.00% a year (3,000 g), limit 10.00%
  Owed        repair and initial test, due 2030-03-31 (opened 2030-03-01)
  Inspection  OVERDUE, was due 2027-02-01
  Schedule    extra, until a quiet period after the repair closes
  Outlook     keep
