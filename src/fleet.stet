// The library's front door: the standing of all of a firm's circuits, from one shared log.
pub module

part proofs/fleet

import json { Json }
import ./circuits { Circuit, Standing }
import ./events { Event }
import ./policy { Limit, Policy }
import ./units { Date, Grams }

// A log's cells are trimmed, so no entry could reach a name with a space around it.
pub type Name = Text
  where not it.is_blank(), "can't be blank", it == it.trim(), "can't begin or end with a space"

pub data Equipment {
  name: Name,
  capacity_grams: Grams,
  // A day on which it was fully charged, and from which its first inspection is counted.
  since: Date,
  // If this is given, it takes the place of the policy's limit.
  leak_limit_percent: Limit? = none,
}

pub data Firm { policy: Policy, circuits: List<Equipment> }

Firm is Json

pub data Entry { date: Date, circuit: Name, event: Event }

pub data Survey {
  // By name, in the firm's order. A circuit whose record begins after the day asked for is left
  // out.
  standings: Map<Text, Standing>,
  // How many entries don't count yet, because they're dated after that day.
  later_entries: Size,
}

pub data DuplicateCircuit { name: Text }

// `index` is the entry's position in the log as it was given.
pub data BadEntry { index: Size, reason: Reason }
pub type Reason = unknown_circuit | impossible(circuits.Problem)

Reason is Shown {
  fn text(self) -> Text {
    match self {
      :unknown_circuit => "the firm has no such circuit"
      :impossible(problem) => "{problem}"
    }
  }
}

// Returns each circuit's standing at the end of `today`. The log may be in any order of dates, but
// one day's entries for a circuit have to be in the order that they happened.
pub fn survey(firm: Firm, log: [Entry], today: Date) -> Survey fails DuplicateCircuit | BadEntry {
  claim never panics
  claim terminates
  claim if fails BadEntry(bad) { bad.index < log.size }

  // A log is accepted exactly when none of its entries is impossible, whatever day is asked for.
  claim if firm.has_duplicate() {
    fails DuplicateCircuit
  } else {
    succeeds == firm.accepts(pick(log, order_of(log)))
  }

  // Each circuit that has begun has the standing that its own entries up to that day give it.
  claim if succeeds {
    so_far = pick(log, order_of(log)).filter(entry => entry.date <= today)
    every each in firm.circuits {
      if each.since <= today {
        replay(unlogged(firm.policy, each), each.name, so_far) is some(circuit)
          and result.standings.has(each.name)
          and result.standings.get(each.name) == standing_of(circuit, today)
      }
    }
  }

  // There are no others.
  claim if succeeds {
    every name, _ in result.standings {
      any each in firm.circuits { each.name == name and each.since <= today }
    }
  }

  claim if succeeds {
    result.later_entries == log.count(entry => entry.date > today)
  }

  var fleet = register(firm)
  order = order_of(log)
  later_entries = log.count(entry => entry.date > today)
  cut = log.size - later_entries
  spec entries = pick(log, order)
  proof later_entries_come_last(log, order, today)
  proof cut_is_at_day(log, order, cut, today)
  prove every each in firm.circuits {
    can_be_cut(unlogged(firm.policy, each), each.name, entries, cut)
  } by {
    replay_in_two(unlogged(firm.policy, each), each.name, entries, cut)
  }

  record_all(edit fleet, log, order[..cut])
  prove every each in firm.circuits {
    fleet.get(each.name) == replay(unlogged(firm.policy, each), each.name, entries[..cut])
  }

  prove every each in firm.circuits {
    fleet.get(each.name) is some(circuit) and (circuit.latest <= today) == (each.since <= today)
  } by {
    replay_ends_by(unlogged(firm.policy, each), each.name, entries[..cut], today)
  }

  standings = standings_on(fleet, today)

  // Later entries are checked too, so that whether a log is accepted doesn't depend on the day.
  record_all(edit fleet, log, order[cut..])
  prove every entry in entries { fleet.has(entry.circuit) }

  Survey { standings, later_entries }
}

// The entries at these positions.
internal spec fn pick(log: [Entry], indexes: [Int]) -> [Entry] {
  require every index in indexes { 0 <= index < log.size }

  indexes.map(index => log[index])
}

// What a circuit becomes when it's given those of the entries that have its name, or none if it
// rejects one of them.
internal spec fn replay(start: Circuit, name: Str, entries: [Entry]) -> Circuit? {
  claim if result is some(circuit) { circuit.policy == start.policy }
  claim if result is some(circuit) {
    every entry in entries {
      if entry.circuit == name and entry.event is :retired { circuit.is_retired }
    }
  }

  claim if (every entry in entries { entry.circuit != name }) { result == start }

  last = entries.last() else return start
  circuit = try replay(start, name, entries[..entries.size - 1])
  if last.circuit == name { recorded(circuit, last) } else { circuit }
}

// A claim can't call a method that edits, so `replay` reaches the real `record` through this.
fn recorded(circuit: Circuit, entry: Entry) -> Circuit? {
  var next = copy circuit
  next.record(entry.date, entry.event) catch _ { return none }
  next
}

// Each entry is for one of the firm's circuits, and no circuit rejects one.
spec fn Firm.accepts(self, entries: [Entry]) -> Bool {
  (every entry in entries {
    any each in @circuits { each.name == entry.circuit }
  })
    and every each in @circuits {
      replay(unlogged(@policy, each), each.name, entries) is not none
    }
}

// Returns the positions of the log's entries, in the order that they happened.
internal fn order_of(log: [Entry]) -> List<Int> {
  // Each entry is there once. They go by date, and a day's stay in the log's order.
  claim is_permutation(result, range_list(0, log.size))
  claim every index in result { 0 <= index < log.size }
  claim every later in 0..result.size {
    every earlier in 0..later {
      (first, second) = (result[earlier], result[later])
      log[first].date < log[second].date or (log[first].date == log[second].date and first < second)
    }
  }

  // The sort is stable, which keeps a day's entries in order.
  var order = List.filled_by(log.size, index => index)
  order.sort_by_int(index => log[index].date.day_number())
  order
}

spec fn Firm.has_duplicate(self) -> Bool {
  any later in 0..@circuits.size {
    any earlier in 0..later { @circuits[earlier].name == @circuits[later].name }
  }
}

// A circuit before any entry: it has the firm's policy, apart from any limit of its own.
internal spec fn unlogged(policy: Policy, equipment: Equipment) -> Circuit {
  own_policy = match equipment.leak_limit_percent {
    some(limit) => Policy { ..policy, leak_limit_percent: limit }
    none => policy
  }

  Circuit(own_policy, equipment.capacity_grams, equipment.since)
}

fn register(firm: Firm) -> Map<Text, Circuit> {
  claim fails == firm.has_duplicate()
  claim if succeeds {
    every name: Text {
      result.has(name) == any each in firm.circuits { each.name == name }
    }
  }

  claim if succeeds { result.keys() == firm.circuits.map(each => each.name) }
  claim if succeeds {
    every each in firm.circuits { result.get(each.name) == unlogged(firm.policy, each) }
  }

  var fleet = Map<Text, Circuit>()
  for each in firm.circuits {
    if fleet.has(each.name) { fail DuplicateCircuit { name: each.name } }
    limit = each.leak_limit_percent else firm.policy.leak_limit_percent
    own_policy = Policy { ..firm.policy, leak_limit_percent: limit }
    fleet[each.name] = Circuit(own_policy, each.capacity_grams, each.since)
  }

  fleet
}

fn standings_on(fleet: Map<Text, Circuit>, today: Date) -> Map<Text, Standing> {
  claim every name: Text {
    result.has(name) == (fleet.get(name) is some(circuit) and circuit.latest <= today)
  }

  claim every name, circuit in fleet { result.get(name) == standing_of(circuit, today) }

  var standings = Map<Text, Standing>()
  for name, circuit in fleet {
    if standing_of(circuit, today) is some(standing) { standings[name] = standing }
  }

  standings
}

// This is none for a circuit whose record begins after that day.
fn standing_of(circuit: Circuit, today: Date) -> Standing? {
  // The claims of `survey` call this too, so without this line a slip here would be in both.
  claim if result is some(standing) { standing == circuit.standing(today) }

  if circuit.latest > today { return none }
  circuit.standing(today) catch _ { panic("nothing later was recorded") }
}

fn record_all(edit fleet: Map<Text, Circuit>, log: [Entry], indexes: [Int]) {
  proved require every index in indexes { 0 <= index < log.size }

  spec entries = pick(log, indexes)

  claim if fails BadEntry(bad) { bad.index < log.size }
  claim every name: Text { fleet.has(name) == (old fleet).has(name) }
  claim succeeds
    == ((every entry in entries { (old fleet).has(entry.circuit) })
      and every name, start in old fleet { replay(start, name, entries) is not none })
  claim if succeeds {
    every name, start in old fleet { fleet.get(name) == replay(start, name, entries) }
  }

  for at, index in indexes {
    invariant every name: Text { fleet.has(name) == (old fleet).has(name) }
    invariant every entry in entries[..at] { (old fleet).has(entry.circuit) }
    invariant every name, start in old fleet {
      fleet.get(name) == replay(start, name, entries[..at])
    }

    prove entries[..at + 1][..at] == entries[..at]
    prove every name, start in old fleet {
      if replay(start, name, entries[..at + 1]) is none { replay(start, name, entries) is none }
    } by {
      replay_in_two(start, name, entries, at + 1)
    }

    record(edit fleet, log, index)
  }
}

fn record(edit fleet: Map<Text, Circuit>, log: [Entry], index: Size) {
  proved require index < log.size

  spec own = log[index].circuit

  claim if fails BadEntry(bad) { bad.index < log.size }
  claim every name: Text { fleet.has(name) == (old fleet).has(name) }
  claim every name: Text { name == own or fleet.get(name) == (old fleet).get(name) }
  claim if (old fleet).get(own) is some(circuit) and recorded(circuit, log[index]) is some(next) {
    succeeds and fleet.get(own) == next
  } else {
    fails
  }

  entry = log[index]
  edit circuit = fleet.get(entry.circuit) else fail BadEntry { index, reason: :unknown_circuit }
  circuit.record(entry.date, entry.event) catch problem {
    fail BadEntry { index, reason: :impossible(problem) }
  }
}
