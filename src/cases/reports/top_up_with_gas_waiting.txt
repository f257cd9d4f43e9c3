Standing on 2026-06-01

serviced
  Refill      allowed
  Leak rate   2.50% a year (1,000 g), limit 10.00%
  Recovered   20,000 g hasn't been put back
  Top-up      up to 23,000 g may be added today without starting a repair or a replacement
  Owed        no repair or test
  Inspection  due 2027-02-01
  Schedule    normal
  Outlook     keep

overcharged
  Refill      allowed
  Leak rate   0.00% a year (0 g), limit 10.00%
  Recovered   300 g hasn't been put back
  Top-up      up to 4,300 g may be added today without starting a repair or a replacement
  Owed        no repair or test
  Inspection  due 2027-02-01
  Schedule    normal
  Outlook     keep

emptied
  Refill      allowed
  Leak rate   0.00% a year (0 g), limit 10.00%
  Recovered   38,000 g hasn't been put back
  Top-up      up to 40,000 g may be added today without starting a repair or a replacement
  Shut down   since 2026-05-01, so the dates below assume a recharge today
  Owed        no repair or test
  Inspection  due 2027-03-03
  Schedule    normal
  Outlook     keep
