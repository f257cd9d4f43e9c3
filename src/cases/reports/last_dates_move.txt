Standing on 2026-05-10

roof-chiller
  Refill      allowed
  Leak rate   15.00% a year (6,000 g), limit 10.00%
  Owed        follow-up test, due 2026-05-15 (opened 2026-03-01)
  Inspection  due 2026-06-29
  Schedule    extra, until a quiet period after the repair closes
  Outlook     keep

server-room
  Refill      refused: its repair is overdue
  Leak rate   19.17% a year (2,300 g), limit 10.00%
  Owed        repair and initial test, OVERDUE, was due 2026-04-11 (opened 2026-03-01)
  Inspection  due 2026-06-29
  Schedule    extra, until a quiet period after the repair closes
  Outlook     keep
  Lapse       2026-04-12: 100 g added although refills were refused (its repair is overdue)
  Lapse       2026-04-13: 100 g added although refills were refused (its repair is overdue)
