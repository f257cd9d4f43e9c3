// Harms that a survey must never do. They're worded from the firm and the log as they were given,
// so they share none of the sorting and replaying that its own claims are stated with.
part of proved

// No circuit that has begun is left out, or is held to a limit that isn't its own.
pub proof fn own_limit_applies(firm: Firm, log: [Entry], today: Date, each: Equipment) {
  require firm.circuits.has(each), each.since <= today

  claim if survey(firm, log, today) returns found {
    found.standings.get(each.name) is some(standing)
      and standing.limit == (each.leak_limit_percent else firm.policy.leak_limit_percent)
  }

  so_far = pick(log, order_of(log)).filter(entry => entry.date <= today)
  prove if survey(firm, log, today) returns found
      and replay(unlogged(firm.policy, each), each.name, so_far) is some(circuit) {
    found.standings.get(each.name) is some(standing)
      and standing.limit == circuit.policy.leak_limit_percent
  }
}

// A refill of a circuit that's been retired is never allowed, wherever the log says so.
pub proof fn retirement_is_never_missed(
  firm: Firm,
  log: [Entry],
  today: Date,
  each: Equipment,
  entry: Entry,
) {
  require firm.circuits.has(each), each.since <= today
  require log.has(entry), entry.circuit == each.name, entry.event is :retired, entry.date <= today

  claim if survey(firm, log, today) returns found {
    found.standings.get(each.name) is some(standing) and standing.ban == :retired
  }

  so_far = pick(log, order_of(log)).filter(other => other.date <= today)
  prove so_far.has(entry)
  prove if replay(unlogged(firm.policy, each), each.name, so_far) is some(circuit) {
    circuit.is_retired
  }
}

// No circuit is blamed for another's entries, or for those of a later day.
pub proof fn only_own_entries_count(firm: Firm, log: [Entry], today: Date, each: Equipment) {
  require firm.circuits.has(each), each.since <= today
  require every entry in log { entry.circuit != each.name or entry.date > today }

  claim if survey(firm, log, today) returns found {
    found.standings.get(each.name) is some(standing)
      and standing.ban is none
      and standing.leaked_in_year == 0
      and standing.held == 0
      and standing.repair is none
  }

  // The sorted log has the same entries, so the second `require` holds of it too.
  fleet.sorting_keeps_entries(log)
  so_far = pick(log, order_of(log)).filter(entry => entry.date <= today)
  prove every entry in so_far { entry.circuit != each.name }
  prove replay(unlogged(firm.policy, each), each.name, so_far) == unlogged(firm.policy, each)
}
