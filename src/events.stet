// What a technician can log about a circuit.
pub module

import ./units { Grams }

// The initial test checks the work before the circuit runs, and the follow-up test checks it in
// normal running. An inspection is a scheduled search for leaks.
pub type Test = initial | follow_up | inspection
pub type Outcome = passed | failed

pub type Event =
  | added(Grams)
  | recovered(Grams)
  // Recovered gas that the circuit doesn't need back, such as an overcharge.
  | written_off(Grams)
  | repaired
  | tested(Test, Outcome)
  // The circuit has been emptied, until gas is next added. Its recovery is logged separately.
  | shut_down
  | retired
