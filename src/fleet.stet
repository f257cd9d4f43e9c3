// The library's front door: the standing of all of a firm's circuits, from one shared log.
pub module

import json { Json }
import ./circuits { Circuit, Standing }
import ./events { Event }
import ./policy { Limit, Policy }
import ./units { Date, Grams }

pub type Name = Text where not it.is_blank(), "can't be blank"

pub data Equipment {
  name: Name,
  capacity_grams: Grams,
  // A day on which it was fully charged, and from which its first inspection is counted.
  since: Date,
  // If this is given, it takes the place of the policy's limit.
  leak_limit_percent: Limit? = none,
}

pub data Firm { policy: Policy, circuits: List<Equipment> }

Firm is Json

pub data Entry { date: Date, circuit: Name, event: Event }

pub data Survey {
  // By name, in the firm's order. A circuit whose record begins after the day asked for is left
  // out.
  standings: Map<Text, Standing>,
  // How many entries don't count yet, because they're dated after that day.
  later_entries: Size,
}

pub data DuplicateCircuit { name: Text }

// `index` is the entry's position in the log as it was given.
pub data BadEntry { index: Size, reason: Reason }
pub type Reason = unknown_circuit | impossible(circuits.Problem)

Reason is Shown {
  fn text(self) -> Text {
    match self {
      :unknown_circuit => "the firm has no such circuit"
      :impossible(problem) => "{problem}"
    }
  }
}

// Returns each circuit's standing at the end of `today`. The log may be in any order of dates, but
// one day's entries for a circuit have to be in the order that they happened.
pub fn survey(firm: Firm, log: [Entry], today: Date) -> Survey fails DuplicateCircuit | BadEntry {
  var fleet = register(firm)
  order = order_of(log)
  for index in order {
    if log[index].date <= today { record(edit fleet, log, index) }
  }

  var standings = Map<Text, Standing>()
  for name, circuit in fleet {
    if circuit.latest > today { continue }
    standings[name] = circuit.standing(today) catch _ { panic("nothing later was recorded") }
  }

  // Later entries are checked too, so that whether a log is accepted doesn't depend on the day.
  for index in order {
    if log[index].date > today { record(edit fleet, log, index) }
  }

  Survey { standings, later_entries: log.count(entry => entry.date > today) }
}

// Returns the positions of the log's entries, in the order that they happened.
fn order_of(log: [Entry]) -> List<Int> {
  // Each entry is there once. They go by date, and a day's stay in the log's order.
  claim is_permutation(result, range_list(0, log.size))
  claim every index in result { 0 <= index < log.size }
  claim every later in 0..result.size {
    every earlier in 0..later {
      (first, second) = (result[earlier], result[later])
      log[first].date < log[second].date or (log[first].date == log[second].date and first < second)
    }
  }

  // The sort is stable, which keeps a day's entries in order.
  var order = List.filled_by(log.size, index => index)
  order.sort_by_int(index => log[index].date.day_number())
  order
}

spec fn Firm.has_duplicate(self) -> Bool {
  any later in 0..@circuits.size {
    any earlier in 0..later { @circuits[earlier].name == @circuits[later].name }
  }
}

// A circuit before any entry: it has the firm's policy, apart from any limit of its own.
spec fn unlogged(policy: Policy, equipment: Equipment) -> Circuit {
  own_policy = match equipment.leak_limit_percent {
    some(limit) => Policy { ..policy, leak_limit_percent: limit }
    none => policy
  }

  Circuit(own_policy, equipment.capacity_grams, equipment.since)
}

fn register(firm: Firm) -> Map<Text, Circuit> {
  claim fails == firm.has_duplicate()
  claim if succeeds { result.keys() == firm.circuits.map(each => each.name) }
  claim if succeeds {
    every each in firm.circuits { result.get(each.name) == unlogged(firm.policy, each) }
  }

  var fleet = Map<Text, Circuit>()
  for each in firm.circuits {
    if fleet.has(each.name) { fail DuplicateCircuit { name: each.name } }
    limit = each.leak_limit_percent else firm.policy.leak_limit_percent
    own_policy = Policy { ..firm.policy, leak_limit_percent: limit }
    fleet[each.name] = Circuit(own_policy, each.capacity_grams, each.since)
  }

  fleet
}

fn record(edit fleet: Map<Text, Circuit>, log: [Entry], index: Size) {
  entry = log[index]
  edit circuit = fleet.get(entry.circuit) else fail BadEntry { index, reason: :unknown_circuit }
  circuit.record(entry.date, entry.event) catch problem {
    fail BadEntry { index, reason: :impossible(problem) }
  }
}
