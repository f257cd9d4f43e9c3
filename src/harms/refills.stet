// What a refill can't do, and what the top-up amount promises.
part of proved

// Nobody can buy time, on that day or any later one, by topping a circuit up.
pub fn refilling_lifts_no_ban(untouched: Circuit, grams: Grams, date: Date, later: Date) -> Bool
    fails circuits.Problem {
  claim if succeeds { result }

  var refilled = copy untouched
  refilled.record(date, :added(grams))
  untouched.standing(later).ban is none or refilled.standing(later).ban is not none
}

// Nor does a top-up put off the step that's owed, or either of a repair's final dates, even if it
// ends a shutdown.
pub fn refilling_extends_no_repair(untouched: Circuit, grams: Grams, date: Date) -> Bool
    fails circuits.Problem {
  claim if succeeds { result }

  before = untouched.standing(date).repair else return true
  var refilled = copy untouched
  refilled.record(date, :added(grams))
  refilled.repair is some(after)
    and after.due() <= before.due()
    and after.deadline <= before.deadline
    and after.last_follow_up == before.last_follow_up
}

// There's an amount exactly when refills are allowed and no repair is open. So nobody is shown one
// while refills are refused.
pub fn top_up_is_given(circuit: Circuit, today: Date) -> Bool fails circuits.Problem {
  claim if succeeds { result }

  standing = circuit.standing(today)
  (standing.top_up is not none) == (standing.ban is none and standing.repair is none)
}

// A technician who keeps to the top-up amount starts no repair or replacement, and makes no lapse.
pub fn top_up_is_safe(untouched: Circuit, today: Date, grams: Grams) -> Bool
    fails circuits.Problem {
  claim if succeeds { result }

  before = untouched.standing(today)
  amount = before.top_up else return true
  if grams > amount { return true }

  var refilled = copy untouched
  refilled.record(today, :added(grams))
  after = refilled.standing(today)
  not has_started_something(before, after) and after.findings == before.findings
}

// The amount is no lower than it has to be. Any more starts one or the other, unless it's the
// capacity, which it's never above.
pub fn top_up_is_the_most(untouched: Circuit, today: Date, grams: Grams) -> Bool
    fails circuits.Problem {
  claim if succeeds { result }

  before = untouched.standing(today)
  amount = before.top_up else return true
  if amount >= untouched.capacity { return amount == untouched.capacity }
  if grams <= amount { return true }

  var refilled = copy untouched
  refilled.record(today, :added(grams))
  has_started_something(before, refilled.standing(today))
}

// Whether a repair was opened, or a replacement's deadline set, between these two standings.
fn has_started_something(before: Standing, after: Standing) -> Bool {
  (before.repair is none and after.repair is not none)
    or (before.outlook is not :replace_by(_) and after.outlook is :replace_by(_))
}
