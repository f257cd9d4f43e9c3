Standing on 2026-03-12

roof-chiller
  Refill      refused: its repair is overdue
  Leak rate   12.50% a year (5,000 g), limit 10.00%
  Owed        follow-up test, OVERDUE, was due 2026-03-11 (opened 2026-03-01)
  Inspection  due 2026-06-09
  Schedule    extra, until a quiet period after the repair closes
  Outlook     keep

server-room
  Refill      refused: its repair is overdue
  Leak rate   10.00% a year (1,200 g), limit 10.00%
  Owed        follow-up test, OVERDUE, was due 2026-03-11 (opened 2026-03-01)
  Inspection  due 2027-02-01
  Schedule    normal
  Outlook     keep
  Lapse       2026-03-12: 1,200 g added although refills were refused (its repair is overdue)

cold-store
  Refill      refused: its repair is overdue
  Leak rate   20.01% a year (5,001 g), limit 20.00%
  Owed        repair and initial test, OVERDUE, was due 2026-03-11 (opened 2026-03-01)
  Inspection  due 2026-06-10
  Schedule    extra, until a quiet period after the repair closes
  Outlook     keep
  Lapse       2026-03-12: 5,001 g added although refills were refused (its repair is overdue)
