// What starts a repair, extra inspections or a replacement, and what can't end one.
part of proved

// A circuit with nothing logged is never refused gas or sent for repair, however old it gets.
pub fn new_circuit_owes_nothing(policy: Policy, capacity: Grams, since: Date, today: Date) -> Bool
    fails circuits.Problem {
  claim if since <= today { succeeds and result }

  standing = Circuit(policy, capacity, since).standing(today)
  standing.ban is none
    and standing.yearly_rate == 0
    and standing.repair is none
    and standing.schedule.regime is :normal
    and standing.outlook is :keep
}

// A test that passes, in or out of turn, never costs the firm a repair or extra inspections.
pub fn passing_starts_nothing(untouched: Circuit, kind: Test, date: Date) -> Bool
    fails circuits.Problem {
  claim if succeeds { result }

  var tested = copy untouched
  tested.record(date, :tested(kind, :passed))
  (untouched.repair is not none or tested.repair is none)
    and (untouched.schedule.regime is not :normal or tested.schedule.regime is :normal)
}

// No technician sees a rate over the limit with no repair owed, or with normal inspections.
pub fn high_rate_is_never_ignored(circuit: Circuit, today: Date) -> Bool fails circuits.Problem {
  claim if succeeds { result }

  standing = circuit.standing(today)
  standing.unrepaired_rate <= standing.limit
    or (standing.repair is not none and standing.schedule.regime is not :normal)
}

// No technician sees a chronic rate on a circuit that doesn't have to be replaced.
pub fn chronic_rate_is_never_ignored(circuit: Circuit, today: Date) -> Bool fails circuits.Problem {
  claim if succeeds { result }

  standing = circuit.standing(today)
  standing.yearly_rate <= circuit.policy.chronic_percent or standing.outlook is :replace_by(_)
}

// Whatever is logged for a circuit that's shut down, or has more than half of its gas out, its
// repair stays open and its extra inspections go on.
pub fn nothing_ends_while_empty(untouched: Circuit, date: Date, event: Event, later: Date) -> Bool
    fails circuits.Problem {
  claim if succeeds { result }

  before = untouched.standing(date)
  is_empty = before.shut_down is not none or before.held > untouched.capacity - before.held
  if not is_empty { return true }

  var circuit = copy untouched
  circuit.record(date, event)
  after = circuit.standing(later)
  (before.repair is none or after.repair is not none)
    and (before.schedule.regime is :normal or after.schedule.regime is not :normal)
}
