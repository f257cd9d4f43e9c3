import ./helpers { circuit_after, day, usual_policy }

fn Circuit.repair_fully(edit self, number: Int) {
  @record(day(number), :repaired)
  @record(day(number), :tested(:initial, :passed))
  @record(day(number), :tested(:follow_up, :passed))
}

test "small top-ups add up, and one gram over the limit opens a repair" {
  var circuit = circuit_after([(0, :added(400)), (100, :added(600))])
  expect circuit.standing(day(100)).yearly_rate == 10 and circuit.repair is none

  circuit.record(day(364), :added(1))
  expect circuit.standing(day(364)).yearly_rate == 10.01
  expect circuit.repair == Repair { opened: day(364), deadline: day(394), next: :work }
}

test "top-ups a year apart don't add up" {
  expect circuit_after([(0, :added(1000)), (365, :added(1000))]).repair is none
}

test "a whole charge that's put back opens nothing" {
  circuit = circuit_after([(0, :recovered(10_000)), (3, :added(10_000))])
  expect circuit.standing(day(3)).leaked_in_year == 0 and circuit.repair is none
}

test "another refill leaves the deadline alone" {
  circuit = circuit_after([(0, :added(2000)), (each(0, 29, 31, 900), :added(2000))])
  expect circuit.repair?.deadline == day(30)
}

test "a repair stays open after its leakage is a year old" {
  standing = circuit_after([(0, :added(2000))]).standing(day(400))
  expect standing.yearly_rate == 0 and standing.repair?.deadline == day(30)
}

test "work counts even if the recharge that shows the rate comes after it" {
  circuit = circuit_after([
    (0, :recovered(7000)),
    (0, :repaired),
    (0, :tested(:initial, :passed)),
    (0, :added(10_000)),
    (2, :tested(:follow_up, :passed)),
  ])
  standing = circuit.standing(day(2))
  expect standing.repair is none and standing.yearly_rate == 30 and standing.unrepaired_rate == 0
}

test "a leak that was repaired isn't held against the limit again" {
  var circuit = circuit_after([(0, :added(2000))])
  circuit.repair_fully(0)
  circuit.record(day(0), :added(1000))
  standing = circuit.standing(day(0))
  expect standing.repair is none and standing.yearly_rate == 30 and standing.unrepaired_rate == 10
}

test "a repair below the limit doesn't restart the count" {
  var circuit = circuit_after([(0, :added(900))])
  circuit.repair_fully(1)
  circuit.record(day(2), :added(900))
  expect circuit.repair?.opened == day(2)
}

test "gas that's added in place of written-off gas is leakage" {
  standing = circuit_after([(0, :recovered(3000)), (1, :written_off(1200)), (2, :added(3000))])
    .standing(day(2))
  expect standing.leaked_in_year == 1200 and standing.repair?.opened == day(2)
}

test "an impossible entry is rejected" {
  var circuit = circuit_after([(5, :recovered(9000))])
  expect circuit.record(day(4), :repaired) fails :too_early(_)
  expect circuit.standing(day(4)) fails :too_early(_)
  expect circuit.record(day(5), :recovered(3501)) fails :more_than_it_holds(3500)
  expect circuit.record(day(5), :written_off(9001)) fails :more_than_is_waiting(9000)
  expect circuit.record(day(5), :added(12_501)) fails :too_much_at_once(12_500)
}

test "the largest yearly leakage has a rate, and a gram more is rejected" {
  var circuit = Circuit.new(usual_policy, 800_000_000, day(0))
  for _ in 0..100_000 { circuit.record(day(0), :added(1_000_000_000)) }
  expect circuit.standing(day(0)).yearly_rate == 12_500_000
  expect circuit.record(day(0), :added(1)) fails :too_much_gas

  // The smallest circuit would need too many entries to get there.
  expect share_of(1, max_grams_in_year) == 10_000_000_000_000_000
}

// If it did, 721 such years would overflow.
test "the largest yearly leakage doesn't pile up under a repair that never closes" {
  var circuit = Circuit.new(usual_policy, 800_000_000, day(0))
  for year in 0..2 {
    for _ in 0..100_000 { circuit.record(day(year * 365), :added(1_000_000_000)) }
  }

  expect circuit.unrepaired_grams == max_grams_in_year
}

test "a refill is allowed up to the deadline, and not after it" {
  circuit = circuit_after([(0, :added(2000)), (1, :repaired)])
  expect circuit.standing(day(30)).ban is none
  expect circuit.standing(day(31)).ban == :repair_overdue
}

test "a late repair may be recharged for its follow-up test, until that's overdue too" {
  var circuit =
    circuit_after([(0, :added(2000)), (50, :repaired), (50, :tested(:initial, :passed))])
  expect circuit.standing(day(60)).ban is none
  expect circuit.standing(day(61)).ban == :repair_overdue

  circuit.record(day(70), :tested(:follow_up, :passed))
  expect circuit.standing(day(70)).ban is none
}

test "work and an initial test every ten days don't keep refills allowed" {
  var circuit = circuit_after([(0, :added(1250))])
  for number in 0..360 by 10 {
    circuit.record(day(number), :repaired)
    circuit.record(day(number), :tested(:initial, :passed))
    circuit.record(day(number), :added(290))

    // The deadline is day 30, so the first late test is on day 40, and the last date is day 50.
    expect (circuit.standing(day(number)).ban is none) == (number <= 50)
    expect (circuit.standing(day(number + 1)).ban is none) == (number < 50)
  }
}

test "gas that's put back calls for no new work, and a gram more does, under the same leak" {
  var circuit = circuit_after([
    (0, :added(2000)),
    (1, :repaired),
    (1, :tested(:initial, :passed)),
    (20, :recovered(500)),
    (20, :added(500)),
  ])
  expect circuit.repair?.next == :follow_up_test(due: day(11), tested: day(1), recharge_by: day(11))

  // This one is out of turn, so it doesn't make the work any newer.
  circuit.record(day(20), :tested(:initial, :passed))
  circuit.record(day(20), :added(1))
  expect circuit.repair == Repair { opened: day(0), deadline: day(11), next: :work }
  expect circuit.standing(day(20)).outlook == :keep
}

test "new work or a failed test lifts the refusal for a follow-up test, up to the deadline" {
  circuit = circuit_after([
    (0, :repaired),
    (0, :tested(:initial, :passed)),
    (20, each(Event.repaired, Event.tested(:follow_up, :failed))),
  ])
  expect circuit.standing(day(30)).ban is none
  expect circuit.standing(day(31)).ban == :repair_overdue
}

test "a banned refill still counts, and is reported without the gas that was put back" {
  standing = circuit_after([
    (0, :added(2000)),
    (40, :recovered(500)),
    (40, :added(300)),
    (41, :added(900)),
  ]).standing(day(41))
  expect standing.leaked_in_year == 2700
  expect standing.findings
    == [Finding { date: day(41), lapse: :banned_refill(700, :repair_overdue) }]
}

test "tests in the wrong order don't close a repair, and the early one is reported" {
  standing = circuit_after([
    (0, :added(2000)),
    (1, :repaired),
    (1, :tested(:follow_up, :passed)),
    (1, :tested(:initial, :passed)),
  ]).standing(day(1))
  expect standing.repair?.next
    == :follow_up_test(due: day(11), tested: day(1), recharge_by: day(11))
  expect standing.findings == [Finding { date: day(1), lapse: :test_out_of_turn(:follow_up) }]
}

// Goes over the limit on day 0 and is repaired on day 10, so its quiet period ends on day 190.
fn repaired_leaker() -> Circuit {
  var circuit = circuit_after([(0, :added(2000))])
  circuit.repair_fully(10)
  circuit
}

test "normal inspections are a year apart" {
  expect circuit_after([]).schedule == Schedule { regime: :normal, due: day(365) }
  expect circuit_after([(300, :tested(:inspection, each(Outcome.all)))]).schedule
    == Schedule { regime: :normal, due: day(665) }
}

test "a high rate brings the next inspection forward, and never puts it off" {
  expect circuit_after([(10, :added(2000)), (50, :added(2000))]).schedule
    == Schedule { regime: :extra_during_repair, due: day(100) }
  expect circuit_after([(360, :added(2000))]).schedule.due == day(365)
}

test "inspections return to normal when one passes after the quiet period" {
  var circuit = repaired_leaker()
  expect circuit.standing(day(900)).schedule
    == Schedule { regime: :extra_after_repair(day(190)), due: day(90) }

  circuit.record(day(189), :tested(:inspection, :passed))
  expect circuit.schedule == Schedule { regime: :extra_after_repair(day(190)), due: day(279) }

  circuit.record(day(190), :tested(:inspection, :passed))
  expect circuit.schedule == Schedule { regime: :normal, due: day(555) }
}

test "a new leak starts the quiet period again" {
  var circuit = repaired_leaker()
  circuit.record(
    day(200),
    each(Event.added(1001), Event.tested(:inspection, :failed), Event.repaired),
  )
  circuit.record(day(201), :tested(:inspection, :passed))
  expect circuit.schedule.regime == :extra_during_repair

  circuit.repair_fully(210)
  expect circuit.schedule.regime == :extra_after_repair(day(390))
}

// A circuit that went over its limit on each of these days, and was repaired at once.
fn leaking_on(numbers: [Int]) -> Circuit {
  var circuit = circuit_after([])
  for number in numbers {
    circuit.record(day(number), :added(2000))
    circuit.repair_fully(number)
  }

  circuit
}

test "the second leak calls for a plan, which lapses, and the third sets a deadline" {
  expect leaking_on([0]).standing(day(0)).outlook == :keep
  expect leaking_on([0, 100]).standing(day(729)).outlook == :plan_replacement
  expect leaking_on([0, 100]).standing(day(730)).outlook == :keep
  expect leaking_on([0, 100, 729]).standing(day(729)).outlook == :replace_by(day(1094))
  expect leaking_on([0, 100, 730]).standing(day(730)).outlook == :plan_replacement
}

test "refills under one repair are one leak, until the loss is chronic" {
  var circuit = circuit_after([(0, :added(5000)), (1, :added(5000)), (2, :added(2500))])
  expect circuit.standing(day(2)).outlook == :keep

  circuit.record(day(3), :added(1))
  expect circuit.standing(day(3)).outlook == :replace_by(day(368))
}

test "later leaks and repairs don't move a replacement, and refills stop when it's overdue" {
  circuit = leaking_on([0, 1, 2, 300])
  expect circuit.standing(day(367)).ban is none
  expect circuit.standing(day(368)).ban == :replacement_overdue
  expect circuit.standing(day(5000)).outlook == :replace_by(day(367))
}

test "a retired circuit can only be emptied, and retiring it closes no repair" {
  var circuit = circuit_after([(0, :added(2000)), (1, :retired), (2, :recovered(8000))])
  expect circuit.standing(day(2)).ban == :retired and circuit.repair is not none
  expect circuit.record(
    day(3),
    each(Event.added(1), Event.repaired, Event.shut_down, Event.retired),
  ) fails :already_retired
}

test "a shutdown moves no gas, and lasts until any is added" {
  var circuit =
    circuit_after([(1, :recovered(500)), (2, :shut_down), (3, :recovered(100)), (3, :repaired)])
  expect circuit.standing(day(9)).shut_down == day(2) and circuit.standing(day(9)).held == 600
  expect circuit.record(day(9), :shut_down) fails :already_shut_down(since) and since == day(2)

  circuit.record(day(9), :added(each(1, 600, 601)))
  expect circuit.standing(day(9)).shut_down is none

  circuit.record(day(9), :shut_down)
  expect circuit.standing(day(9)).shut_down == day(9)
}

test "a follow-up test closes a repair only after the recharge" {
  var circuit = circuit_after([(0, :shut_down), (0, :repaired), (0, :tested(:initial, :passed))])
  circuit.record(day(0), :tested(:follow_up, :passed))
  expect circuit.repair?.due() == day(10)

  circuit.record(day(0), :added(1))
  circuit.record(day(0), :tested(:follow_up, :passed))
  expect circuit.repair is none
}

test "an inspection of an empty circuit sets no date, and matters only if it fails" {
  var circuit = repaired_leaker()
  circuit.record(day(200), :shut_down)
  circuit.record(day(200), :tested(:inspection, :passed))
  expect circuit.schedule == Schedule { regime: :extra_after_repair(day(190)), due: day(90) }

  circuit.record(day(200), :tested(:inspection, :failed))
  expect circuit.schedule == Schedule { regime: :extra_during_repair, due: day(90) }
  expect circuit.repair?.opened == day(200) and circuit.findings.size == 1
}

test "an inspection ends no extra ones with more than half of the gas out, but does with half" {
  var circuit = repaired_leaker()
  circuit.record(day(200), :recovered(5001))
  circuit.record(day(200), :tested(:inspection, :passed))
  expect circuit.schedule == Schedule { regime: :extra_after_repair(day(190)), due: day(90) }

  circuit.record(day(201), each(Event.added(1), Event.written_off(1)))
  circuit.record(day(201), :tested(:inspection, :passed))
  expect circuit.schedule == Schedule { regime: :normal, due: day(566) }
  expect circuit.findings
    == [Finding { date: day(200), lapse: :test_while_gas_is_out(:inspection) }]
}

test "with the gas out and no shutdown, other entries count as usual, and no date moves" {
  standing = circuit_after([
    (0, :recovered(10_000)),
    (1, :tested(:inspection, :failed)),
    (2, :repaired),
    (2, :tested(:initial, :passed)),
  ]).standing(day(13))
  expect standing.schedule.due == day(366) and standing.repair?.due() == day(12)
  expect standing.ban == :repair_overdue and standing.findings.is_empty()
}

test "only whole days of a shutdown move a date, and only once they're over" {
  (today, deadline) = each((10, 30), (11, 30), (12, 31), (500, 519))
  var circuit = circuit_after([(0, :added(2000)), (10, :shut_down)])
  expect circuit.standing(day(today)).repair?.deadline == day(deadline)

  circuit.record(day(today), :added(1))
  expect circuit.standing(day(900)).repair
    == Repair { opened: day(0), deadline: day(deadline), next: :work }
}

test "a shutdown on a deadline's own day is too late to move it" {
  expect circuit_after([(0, :added(2000)), (29, :shut_down)]).standing(day(900)).ban is none
  expect circuit_after([(0, :added(2000)), (30, :shut_down)]).standing(day(31)).ban
    == :repair_overdue
}

test "the time for a recharge moves even if the last follow-up date has passed" {
  var circuit = circuit_after([
    (0, :added(2000)),
    (31, :repaired),
    (31, :tested(:initial, :passed)),
    (50, :shut_down),
    (60, :repaired),
    (60, :tested(:initial, :passed)),
    (100, :added(1)),
    (110, :added(1)),
  ])
  expect circuit.repair?.next
    == :follow_up_test(due: day(41), tested: day(60), recharge_by: day(110))
  expect circuit.standing(day(110)).ban == :repair_overdue

  circuit.record(day(111), :added(1))
  expect circuit.repair?.next == :work
}

test "a retired circuit's dates stop moving" {
  standing = circuit_after([(0, :added(2000)), (1, :shut_down), (12, :retired)]).standing(day(500))
  expect standing.repair?.deadline == day(40) and standing.shut_down == day(1)
}

test "the longest periods still fit after the longest shutdown" {
  longest = Policy { ..usual_policy, repair_days: 36_500, inspection_days: 36_500 }
  first = time.Date { year: 0, month: 1, day: 1 }
  var circuit = Circuit.new(longest, 10_000, first)
  circuit.record(first, :repaired)
  circuit.record(first, :shut_down)
  standing = circuit.standing(time.Date { year: 9000, month: 12, day: 31 })
  expect "{standing.schedule.due}" == "9100-12-06"
    and standing.repair?.deadline == standing.schedule.due
}

test "the top-up amount opens no repair, and a gram more does" {
  var circuit = circuit_after([(0, :added(400)), (1, :recovered(2000))])
  expect circuit.standing(day(2)).top_up == 2600

  circuit.record(day(2), :added(2600))
  expect circuit.standing(day(2)).top_up == 0

  circuit.record(day(2), :added(1))
  expect circuit.repair is not none and circuit.standing(day(2)).top_up is none
}

test "a retired circuit has no top-up amount, even if all its gas is waiting" {
  expect circuit_after([(0, :recovered(10_000)), (0, :retired)]).standing(day(0)).top_up is none
}

test "the top-up amount keeps to a chronic rate that's below the leak limit" {
  var circuit = Circuit.new(Policy { ..usual_policy, chronic_percent: 4 }, 10_000, day(0))
  expect circuit.standing(day(0)).top_up == 400

  circuit.record(day(0), :added(401))
  expect circuit.standing(day(0)).top_up == 599
}

test "the top-up amount is the capacity under the largest limits" {
  largest = Percent.units(Int.max_value())
  lax = Policy { ..usual_policy, leak_limit_percent: largest, chronic_percent: largest }
  capacity = each(1, 1_000_000_000)
  expect Circuit.new(lax, capacity, day(0)).standing(day(0)).top_up == capacity
}

test "no new gas is offered once the replacement is overdue" {
  var circuit = leaking_on([0, 1, 2])
  expect circuit.standing(day(367)).top_up == 1000
  expect circuit.standing(day(368)).top_up is none

  circuit.record(day(368), :recovered(9999))
  expect circuit.standing(day(368)).top_up is none
}

test "a refused circuit isn't offered its own gas or 0 g, though putting its gas back is no lapse" {
  var emptied = leaking_on([0, 1, 2])
  emptied.record(day(368), :recovered(10_000))
  expect emptied.standing(day(368)).top_up is none

  emptied.record(day(368), :added(10_000))
  expect emptied.findings.is_empty()

  var at_limit = leaking_on([0, 1, 2])
  at_limit.record(day(367), :added(1000))
  expect at_limit.standing(day(367)).top_up == 0 and at_limit.standing(day(368)).top_up is none
}
