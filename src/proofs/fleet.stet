// The lemmas behind the claims of `survey`.
part of fleet

// Replaying the entries before the cut, and then the rest, is the same as replaying them all.
spec fn can_be_cut(start: Circuit, name: Str, entries: [Entry], cut: Int) -> Bool {
  require 0 <= cut <= entries.size

  replay(start, name, entries) == match replay(start, name, entries[..cut]) {
    some(circuit) => replay(circuit, name, entries[cut..])
    none => none
  }
}

proof fn replay_in_two(start: Circuit, name: Str, entries: [Entry], cut: Int) {
  require 0 <= cut <= entries.size

  claim can_be_cut(start, name, entries, cut)

  if cut < entries.size { replay_in_two(start, name, entries[..entries.size - 1], cut) }
}

// Counting the later entries says where to cut the sorted log.
proof fn later_entries_come_last(log: [Entry], order: [Int], day: Date) {
  require is_permutation(order, range_list(0, log.size)),
    every index in order { 0 <= index < log.size }
  require every later in 0..order.size {
    every earlier in 0..later { log[order[earlier]].date <= log[order[later]].date }
  }

  spec cut = log.size - log.count(entry => entry.date > day)

  claim every at, index in order { (log[index].date <= day) == (at < cut) }

  first = order.find_where(index => log[index].date > day) else order.size
  prove order[first..].count(index => log[index].date > day) == order.size - first
  prove order.count(index => log[index].date > day) == order.size - first
}

// In date order, the entries up to a day are those before the cut.
proof fn cut_is_at_day(log: [Entry], order: [Int], cut: Int, day: Date) {
  require 0 <= cut <= order.size, every index in order { 0 <= index < log.size }
  require every at, index in order { (log[index].date <= day) == (at < cut) }

  spec entries = pick(log, order)

  claim pick(log, order[..cut]) == entries[..cut] and pick(log, order[cut..]) == entries[cut..]
  claim entries.filter(entry => entry.date <= day) == entries[..cut]

  prove entries == entries[..cut] + entries[cut..]
  prove every entry in entries[..cut] { entry.date <= day }
  prove every entry in entries[cut..] { entry.date > day }
}

// Entries up to a day never take a circuit's record past that day.
proof fn replay_ends_by(start: Circuit, name: Str, entries: [Entry], day: Date) {
  require every entry in entries { entry.date <= day }

  claim if replay(start, name, entries) is some(circuit) {
    (circuit.latest <= day) == (start.latest <= day)
  }

  if entries.size > 0 {
    replay_ends_by(start, name, entries[..entries.size - 1], day)
  }
}

internal proof fn sorting_keeps_entries(log: [Entry]) {
  claim is_permutation(pick(log, order_of(log)), log)

  prove range_list(0, log.size).map(index => log[index]) == log
}
