import ./helpers { day, usual_policy }

// A repair that opened on day 0.
fn needing(next: Step) -> Repair { Repair { opened: day(0), deadline: day(30), next } }

// What's owed after an initial test that passed on day 6.
fn follow_up_by_16() -> Step {
  :follow_up_test(due: day(16), tested: day(6), recharge_by: day(16))
}

fn any_step() -> Step { each(Step.work, Step.initial_test, follow_up_by_16()) }

test "a repair closes after the work and both tests" {
  opened = after_high_rate(none, usual_policy, day(0))
  expect opened == needing(:work) and opened.due() == day(30)

  worked = after_work(opened, usual_policy, day(5))
  expect worked == needing(:initial_test) and worked.due() == day(30)

  tested = after_test(worked, usual_policy, day(6), :initial, :passed)
  expect tested == needing(follow_up_by_16()) and tested?.due() == day(16)
  expect after_test(tested, usual_policy, day(7), :follow_up, :passed) is none
}

test "the first initial test after the deadline sets the last follow-up date" {
  on_time = after_test(needing(:initial_test), usual_policy, day(30), :initial, :passed)
  expect on_time?.due() == day(40) and on_time?.last_follow_up is none

  late =
    after_test(after_work(on_time, usual_policy, day(31)), usual_policy, day(31), :initial, :passed)
  expect late?.due() == day(41) and late?.last_follow_up == day(41)

  today = day(each(35, 41, 42, 900))
  failed = after_test(late, usual_policy, today, each(Test.all), :failed)
  later =
    after_test(after_work(failed, usual_policy, today), usual_policy, today, :initial, :passed)
  expect later?.next is some(:follow_up_test(..)) and later?.due() == day(41)
  expect after_test(later, usual_policy, today, :follow_up, :passed) is none
}

test "a high rate calls for new work from the day after the follow-up test was due" {
  waiting = needing(follow_up_by_16())
  expect after_high_rate(waiting, usual_policy, day(16)) == waiting
  expect after_high_rate(waiting, usual_policy, day(17))
    == Repair { ..needing(:work), deadline: day(16) }
}

test "a missed follow-up date that's after the deadline doesn't replace it" {
  expect after_high_rate(
    needing(:follow_up_test(due: day(35), tested: day(25), recharge_by: day(35))),
    usual_policy,
    day(36),
  ) == needing(:work)
}

test "past the last follow-up date, the recharge is still counted from the latest initial test" {
  waiting = Repair {
    ..needing(:follow_up_test(due: day(50), tested: day(70), recharge_by: day(80))),
    last_follow_up: day(50),
  }

  expect after_high_rate(waiting, usual_policy, day(80)) == waiting
  expect after_high_rate(waiting, usual_policy, day(81)) == Repair { ..waiting, next: :work }
}

test "a test that passes out of turn changes nothing" {
  (next, kind) = each(
    (Step.work, Test.initial),
    (Step.work, Test.follow_up),
    (Step.initial_test, Test.follow_up),
    (follow_up_by_16(), Test.initial),
    (follow_up_by_16(), Test.inspection),
  )
  expect after_test(needing(next), usual_policy, day(9), kind, :passed) == needing(next)
  expect after_test(none, usual_policy, day(9), kind, :passed) is none
}

test "a failed test calls for new work, by the first deadline" {
  expect after_test(needing(any_step()), usual_policy, day(9), each(Test.all), :failed)
    == needing(:work)
}

test "more work has to be tested from the start" {
  expect after_work(needing(any_step()), usual_policy, day(9)) == needing(:initial_test)
}

test "work or a failed test opens a repair if none is open" {
  expect after_work(none, usual_policy, day(0)) == needing(:initial_test)
  expect after_test(none, usual_policy, day(0), each(Test.all), :failed) == needing(:work)
}
