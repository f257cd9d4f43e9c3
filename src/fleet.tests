import ./helpers { day }

fn two_chillers() -> Firm {
  Firm {
    policy: helpers.firm,
    circuits: [
      Equipment { name: "north", capacity_grams: 10_000, since: day(0) },
      Equipment { name: "south", capacity_grams: 10_000, since: day(5), leak_limit_percent: 20 },
    ],
  }
}

fn survey_on(today: Int, log: [(Int, Text, Event)]) -> Survey {
  entries = log.map(((number, circuit, event)) => Entry { date: day(number), circuit, event })
  survey(two_chillers(), entries, day(today))
}

fn Survey.of(self, name: Str) -> Standing { @standings.get(name) else panic("it was surveyed") }

test "gas that's moved to another circuit is leakage there" {
  found = survey_on(9, [(6, "north", :recovered(500)), (6, "south", :added(500))])
  expect found.of("north").held == 500 and found.of("north").leaked_in_year == 0
  expect found.of("south").leaked_in_year == 500
}

test "a circuit's own limit takes the place of the firm's" {
  found = survey_on(9, [(6, "north", :added(1500)), (6, "south", :added(1500))])
  expect found.of("north").repair is not none and found.of("south").repair is none
}

test "technicians' sheets are merged by date, and a day keeps its order" {
  found = survey_on(9, [
    (8, "north", :tested(:follow_up, :passed)),
    (7, "north", :repaired),
    (7, "north", :tested(:initial, :passed)),
    (6, "north", :added(1500)),
  ])
  expect found.of("north").repair is none and found.of("north").findings.is_empty()
}

test "later entries and circuits don't count yet" {
  found = survey_on(4, [(4, "north", :added(100)), (5, "north", :added(5000))])
  expect found.standings.keys() == ["north"] and found.later_entries == 1
  expect found.of("north").leaked_in_year == 100
}

test "a bad entry is named by its place in the log, whatever day is asked for" {
  today = each(0, 9)
  expect survey_on(today, [(7, "north", :repaired), (6, "east", :repaired)]) fails BadEntry {
    index: 1,
    reason: :unknown_circuit,
  }

  expect survey_on(today, [(7, "north", :repaired), (4, "south", :repaired)]) fails BadEntry {
    index: 1,
    reason: :impossible(:too_early(_)),
  }
}

test "two circuits can't share a name" {
  var firm = two_chillers()
  firm.circuits[1].name = "north"
  expect survey(firm, [], day(9)) fails DuplicateCircuit { name: "north" }
}
