import random
import ./events { Outcome, Test }
import ./helpers { day, usual_policy }
import ./logbook

fn two_chillers() -> Firm {
  Firm {
    policy: usual_policy,
    circuits: [
      Equipment { name: "north", capacity_grams: 10_000, since: day(0) },
      Equipment { name: "south", capacity_grams: 10_000, since: day(5), leak_limit_percent: 20 },
    ],
  }
}

fn survey_on(today: Int, log: [(Int, Text, Event)]) -> Survey {
  entries = log.map(((number, circuit, event)) => Entry { date: day(number), circuit, event })
  survey(two_chillers(), entries, day(today))
}

fn Survey.of(self, name: Str) -> Standing { @standings.get(name) else panic("it was surveyed") }

test "gas that's moved to another circuit is leakage there" {
  found = survey_on(9, [(6, "north", :recovered(500)), (6, "south", :added(500))])
  expect found.of("north").held == 500 and found.of("north").leaked_in_year == 0
  expect found.of("south").leaked_in_year == 500
}

test "a circuit's own limit takes the place of the firm's" {
  found = survey_on(9, [(6, "north", :added(1500)), (6, "south", :added(1500))])
  expect found.of("north").repair is not none and found.of("south").repair is none
}

test "technicians' sheets are merged by date, and a day keeps its order" {
  found = survey_on(9, [
    (8, "north", :tested(:follow_up, :passed)),
    (7, "north", :repaired),
    (7, "north", :tested(:initial, :passed)),
    (6, "north", :added(1500)),
  ])
  expect found.of("north").repair is none and found.of("north").findings.is_empty()
}

test "later entries and circuits don't count yet" {
  found = survey_on(4, [(4, "north", :added(100)), (5, "north", :added(5000))])
  expect found.standings.keys() == ["north"] and found.later_entries == 1
  expect found.of("north").leaked_in_year == 100
}

test "a bad entry is named by its place in the log, whatever day is asked for" {
  today = each(0, 9)
  expect survey_on(today, [(7, "north", :repaired), (6, "east", :repaired)]) fails BadEntry {
    index: 1,
    reason: :unknown_circuit,
  }

  expect survey_on(today, [(7, "north", :repaired), (4, "south", :repaired)]) fails BadEntry {
    index: 1,
    reason: :impossible(:too_early(_)),
  }
}

test "two circuits can't share a name" {
  var firm = two_chillers()
  firm.circuits[1].name = "north"
  expect survey(firm, [], day(9)) fails DuplicateCircuit { name: "north" }
}

test "a circuit is surveyed from its first day" {
  expect survey_on(-1, []).standings.is_empty()
  expect survey_on(5, [(5, "south", :added(7))]).of("south").leaked_in_year == 7
}

test "a circuit's own limit may be stricter than the firm's, and is its alone" {
  var firm = two_chillers()
  firm.circuits[0].leak_limit_percent = 0
  firm.circuits[1].leak_limit_percent = none
  log = firm.circuits.map(each => Entry { date: day(6), circuit: each.name, event: :added(1) })
  found = survey(firm, log, day(6))
  expect found.of("north").limit == 0 and found.of("north").repair is not none
  expect found.of("south").limit == 10 and found.of("south").repair is none
}

test "a long log keeps each day's order, however its days are mixed" (seed: u64) {
  steps: List<Event> = [:repaired, :tested(:initial, :passed), :tested(:follow_up, :passed)]
  var rng = random.new(seed), numbers = List.filled_by(800, number => number), log = List<Entry>()
  for event in steps {
    rng.shuffle(edit numbers)
    for number in numbers {
      log.push(Entry { date: day(number), circuit: "north", event })
    }
  }

  standing = survey(two_chillers(), log, day(rng.below(800))).of("north")
  expect standing.repair is none and standing.findings.is_empty()
}

// Generated logs use a few days around a new year, so that entries often share one.
type Day = Int where 362 <= it <= 367

// These are in no order of name or of date.
table Site | capacity: Grams | since: Int | own_limit: Limit? {
  roof     | 10_000          | 362        | 20
  annex    | 9000            | 0          | none
  cellar   | 7000            | 300        | 2.5
}

fn three_sites() -> Firm {
  equipment = Site.all.map(site => Equipment {
    name: site.name,
    capacity_grams: site.capacity,
    since: day(site.since),
    leak_limit_percent: site.own_limit,
  })

  Firm { policy: usual_policy, circuits: equipment }
}

// Reads the whole log once for each day up to `last`, so it needs no sorting.
fn read_day_by_day(log: [Entry], last: Int) -> List<Circuit> {
  var sites = Site.all.map(site => {
    var own_policy = usual_policy
    if site.own_limit is some(limit) { own_policy.leak_limit_percent = limit }
    Circuit(own_policy, site.capacity, day(site.since))
  })

  for number in 361..=last {
    for index, entry in log {
      if entry.date != day(number) { continue }
      site = Site.from_name(entry.circuit) else fail BadEntry { index, reason: :unknown_circuit }
      sites[Int(site)].record(entry.date, entry.event) catch problem {
        fail BadEntry { index, reason: :impossible(problem) }
      }
    }
  }

  sites
}

fn compare_on_each_day(log: [Entry]) {
  for today in 361..=368 {
    _ = read_day_by_day(log, 368) catch expected {
      expect survey(three_sites(), log, day(today)) fails BadEntry(found) and found == expected
      continue
    }

    sites = read_day_by_day(log, today)
    begun = Site.all.filter(site => site.since <= today)
    found = survey(three_sites(), log, day(today))
    expect found.standings.keys() == begun.map(site => "{site.name}")
    expect found.standings.values() == begun.map(site => sites[Int(site)].standing(day(today)))
    expect found.later_entries == log.size - log.count(entry => entry.date <= day(today))
  }
}

// These seldom make a log impossible, so that most logs are surveyed.
type Job = top_up | recharge | recover | work | pass(Test) | check(Test, Outcome)
data Visit { day: Day, site: Site, job: Job }

fn Visit.entry(self) -> Entry {
  event: Event = match @job {
    :top_up => :added(150)
    :recharge => :added(1500)
    :recover => :recovered(400)
    :work => :repaired
    :pass(kind) => :tested(kind, :passed)
    :check(kind, outcome) => :tested(kind, outcome)
  }

  Entry { date: day(@day), circuit: @site.name, event }
}

test "a survey agrees with reading the log day by day" (visits: List<Visit>) {
  compare_on_each_day(visits.map(visit => visit.entry()))
}

test "a survey agrees with reading day by day on the first impossible entry" (
  visits: List<Visit>,
  number: Day,
) {
  var log = visits.map(visit => visit.entry())
  log.insert(
    log.size / 2,
    each(
      Entry { date: day(number), circuit: "Roof", event: :repaired },
      Entry { date: day(number), circuit: "annex", event: :retired },
      Entry { date: day(number), circuit: "cellar", event: :recovered(8750) },
      Entry { date: day(361), circuit: "roof", event: :repaired },
    ),
  )
  compare_on_each_day(log)
}

// What really happens to a circuit's gas. Nobody sees it escape, so that's never logged. An
// overcharge has been there from the start, on top of the 10,000 g that belong inside.
type Amount = Int where 1 <= it <= 10_000
type Overcharge = Int where 1 <= it <= 2500

type Chore =
  | escape(Amount)
  | take_out(Amount)
  | remove_overcharge(Amount)
  | drain
  | drain_with(Overcharge)
  | fill

type YearOfChores = List<Chore> where it.size < 365

test "a true log is accepted, and its leakage is the gas that really escaped" (
  chores: YearOfChores,
) {
  var text = "date,circuit,event,grams\n", inside = 10_000, escaped = 0
  for number, chore in chores + [:fill] {
    start = "{day(number)},north"
    match chore {
      :escape(grams) => if grams <= inside {
        inside -= grams
        escaped += grams
      }
      :take_out(grams) => if grams <= inside {
        text += "{start},recovered,{grams}\n"
        inside -= grams
      }
      :remove_overcharge(grams) => if grams <= inside {
        text += "{start},recovered,{grams}\n{start},written_off,{grams}\n"
      }
      :drain => if inside > 0 {
        text += "{start},recovered,{inside}\n"
        inside = 0
      }
      :drain_with(extra) => {
        text += "{start},recovered,{inside + extra}\n{start},written_off,{extra}\n"
        inside = 0
      }
      :fill => if inside < 10_000 {
        text += "{start},added,{10_000 - inside}\n"
        inside = 10_000
      }
    }
  }

  standing = survey(two_chillers(), logbook.parse(text).entries, day(364)).of("north")
  expect standing.leaked_in_year == escaped and standing.held == 0
}
