// Gas that's recovered, put back or written off.
part of proved

// Servicing a circuit never makes it look like a leaker, however long its gas is out. Once the gas
// is back, no part of any standing shows that it happened, except that putting it back ends a
// shutdown.
pub fn servicing_costs_nothing(
  untouched: Circuit,
  grams: Grams,
  out: Date,
  back: Date,
  later: Date,
) -> Bool fails circuits.Problem {
  claim if succeeds { result }

  var serviced = copy untouched
  serviced.record(out, :recovered(grams))
  spec emptied = serviced
  serviced.record(back, :added(grams))
  if untouched.shut_down is none { return serviced.standing(later) == untouched.standing(later) }

  proof circuits.idle_days_add_up(untouched, emptied, back)
  serviced.standing(back) == Standing { ..untouched.standing(back), shut_down: none }
}

// Writing gas off hides no leakage, lifts no refusal and is no lapse. Only the gas that's waiting
// to go back is any different, and the top-up amount that includes it, which falls by no more than
// was written off.
pub fn writing_off_changes_nothing_else(
  untouched: Circuit,
  grams: Grams,
  date: Date,
  later: Date,
) -> Bool fails circuits.Problem {
  claim if succeeds { result }

  var circuit = copy untouched
  circuit.record(date, :written_off(grams))
  after = circuit.standing(later)
  proof circuits.idle_days_add_up(untouched, circuit, later)
  before = untouched.standing(later)
  top_up_follows = match (before.top_up, after.top_up) {
    (some(amount), some(less)) => amount - grams <= less <= amount
    else => after.top_up == before.top_up
  }

  top_up_follows and before == Standing { ..after, held: after.held + grams, top_up: before.top_up }
}

// No slip of the pen is believed if it moves more gas, in or out, than the circuit could have in
// it: 125% of its capacity.
pub fn no_entry_moves_more_than_fits(untouched: Circuit, date: Date, event: Event) -> Bool
    fails circuits.Problem {
  claim if succeeds { result }

  var circuit = copy untouched
  circuit.record(date, event)
  match event {
    :added(grams) | :recovered(grams) | :written_off(grams) =>
      grams * 100 <= untouched.capacity * 125
    else => true
  }
}
