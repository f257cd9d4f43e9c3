Standing on 2026-05-12

roof-chiller
  Refill      allowed
  Leak rate   22.50% a year (9,000 g), 0.00% since repair, limit 10.00%
  Top-up      up to 4,000 g may be added today without starting a repair or a replacement
  Owed        no repair or test
  Inspection  due 2026-05-30
  Schedule    extra, until an inspection passes on or after 2027-05-12
  Outlook     keep
  Lapse       2026-05-10: 3,000 g added although refills were refused (its repair is overdue)
