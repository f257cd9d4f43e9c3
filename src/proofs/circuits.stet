// The lemmas behind the claims in harms/gas.stet, for a circuit that's shut down.
part of circuits

// Counting idle days in two parts, before and after an entry, comes to the same dates.
pub proof fn idle_days_add_up(before: Circuit, after: Circuit, day: Date) {
  require time.days_between(before.latest, after.latest) >= 0
  require time.days_between(after.latest, day) >= 0
  require after.shut_down == before.shut_down, after.is_retired == before.is_retired
  require after.repair == before.repair_on(after.latest)
  require after.schedule == before.schedule_on(after.latest)

  claim after.schedule_on(day) == before.schedule_on(day)
  claim after.repair_on(day) == before.repair_on(day)

  prove after.schedule_on(day).due == before.schedule_on(day).due

  if before.repair is some(start)
      and after.repair is some(middle)
      and after.repair_on(day) is some(one)
      and before.repair_on(day) is some(other) {
    one_date(before, after, day, start.deadline, middle.deadline, one.deadline, other.deadline)
    if (start.last_follow_up, middle.last_follow_up, one.last_follow_up, other.last_follow_up)
        is (some(a), some(b), some(c), some(d)) {
      one_date(before, after, day, a, b, c, d)
    }

    if start.next is :follow_up_test(due: due_a, .., recharge_by: recharge_a)
        and middle.next is :follow_up_test(due: due_b, .., recharge_by: recharge_b)
        and one.next is :follow_up_test(due: due_c, .., recharge_by: recharge_c)
        and other.next is :follow_up_test(due: due_d, .., recharge_by: recharge_d) {
      one_date(before, after, day, due_a, due_b, due_c, due_d)
      one_date(before, after, day, recharge_a, recharge_b, recharge_c, recharge_d)
    }
  }
}

// The same for one date, which goes from `start` by way of `middle` to `one`, or straight to
// `other`.
proof fn one_date(
  before: Circuit,
  after: Circuit,
  day: Date,
  start: time.Date,
  middle: time.Date,
  one: time.Date,
  other: time.Date,
) {
  require time.days_between(before.latest, after.latest) >= 0
  require time.days_between(after.latest, day) >= 0
  require after.shut_down == before.shut_down, after.is_retired == before.is_retired
  require before.moves(start, middle, after.latest), after.moves(middle, one, day)
  require before.moves(start, other, day)

  claim one == other
}
