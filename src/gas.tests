import ./helpers { day }

test "gas that's put back isn't leakage, even in parts and years later" {
  var ledger = Ledger {}
  ledger.recover(9000)
  expect ledger.add(day(0), 4000) == 0
  expect ledger.add(day(800), 5000) == 0
  expect ledger.held == 0 and ledger.leaked_in_year(day(800)) == 0
}

test "only what's added beyond the recovered gas is leakage" {
  var ledger = Ledger {}
  ledger.recover(9000)
  expect ledger.add(day(0), 10_000) == 1000
  expect ledger.add(day(0), 500) == 500
  expect ledger.leaked_in_year(day(0)) == 1500
}

test "recovering gas doesn't cancel earlier leakage" {
  var ledger = Ledger {}
  _ = ledger.add(day(0), 700)
  ledger.recover(700)
  expect ledger.leaked_in_year(day(1)) == 700
}

test "leakage counts for 365 days" {
  var ledger = Ledger {}
  _ = ledger.add(day(0), 700)
  _ = ledger.add(day(364), 50)
  expect ledger.leaked_in_year(day(364)) == 750
  expect ledger.leaked_in_year(day(365)) == 50
  expect ledger.leaked_in_year(day(729)) == 0
}
