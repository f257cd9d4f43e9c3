Standing on 2026-07-01

server-room
  Refill      refused: the circuit is retired
  Leak rate   4.17% a year (500 g), limit 10.00%
  Recovered   1,000 g hasn't been put back
