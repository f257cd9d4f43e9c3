// Words a circuit's standing for the next technician.
pub module

import printf
import time
import ./circuits { Ban, Lapse, Standing }
import ./events { Test }
import ./fleet { Survey }
import ./inspections { Regime }
import ./repairs { Repair }
import ./replacement { Outlook }

pub fn describe_all(survey: Survey, today: time.Date) -> Text {
  claim never panics

  // After its heading, it's each circuit's own description, once and in order.
  claim result
    == heading(survey.later_entries, today) + survey.standings.entry_list()
      .flat_map(each => "\n{describe(each.key, each.value, today)}".bytes)

  var text = heading(survey.later_entries, today)
  for name, standing in survey.standings { text += "\n{describe(name, standing, today)}" }
  text
}

fn heading(later_entries: Size, today: time.Date) -> Text {
  var text = "Standing on {today}\n"
  if later_entries > 0 {
    text += "Not counted: {later_entries.with_noun("later entry", "later entries")} in the log\n"
  }

  text
}

pub fn describe(name: Str, standing: Standing, today: time.Date) -> Text {
  // The line below the name says whether a refill is allowed, and if not, why.
  claim result.starts_with(
    printf.replace_control_chars(name).bytes + "\n".bytes + refill_line(standing.ban)
  )

  var text = "{printf.replace_control_chars(name)}\n"
  text += row(
    "Refill",
    if standing.ban is some(ban) { "refused: {reason(ban)}" } else { "allowed" },
  )
  text += row("Leak rate", leak_rate(standing))
  if standing.held > 0 {
    text += row("Recovered", "{grams(standing.held)} hasn't been put back")
  }

  if standing.top_up is some(amount) { text += row("Top-up", top_up(amount)) }

  if standing.ban != :retired {
    if standing.shut_down is some(since) {
      text += row("Shut down", "since {since}, so the dates below assume a recharge today")
    }

    text += row(
      "Owed",
      if standing.repair is some(repair) { owed(repair, today) } else { "no repair or test" },
    )
    text += row("Inspection", due(standing.schedule.due, today))
    text += row("Schedule", regime(standing.schedule.regime))
    text += row("Outlook", outlook(standing.outlook, today))
  }

  for finding in standing.findings {
    text += row("Lapse", "{finding.date}: {lapse(finding.lapse)}")
  }

  text
}

spec fn refill_line(ban: Ban?) -> [u8] {
  match ban {
    none => "  Refill      allowed\n"
    some(:retired) => "  Refill      refused: the circuit is retired\n"
    some(:replacement_overdue) => "  Refill      refused: its replacement is overdue\n"
    some(:repair_overdue) => "  Refill      refused: its repair is overdue\n"
  }
}

fn row(label: Str, value: Str) -> Text { "  {label.pad_end(12)}{value}\n" }
fn grams(amount: Int) -> Text { "{amount.with_commas()} g" }

fn due(date: time.Date, today: time.Date) -> Text {
  if today > date { "OVERDUE, was due {date}" } else { "due {date}" }
}

table reason(ban: Ban) -> Str {
  :retired             => "the circuit is retired"
  :replacement_overdue => "its replacement is overdue"
  :repair_overdue      => "its repair is overdue"
}

fn leak_rate(standing: Standing) -> Text {
  var text = "{standing.yearly_rate}% a year ({grams(standing.leaked_in_year)})"
  if standing.unrepaired_rate != standing.yearly_rate {
    text += ", {standing.unrepaired_rate}% since repair"
  }

  "{text}, limit {standing.limit}%"
}

fn top_up(amount: Size) -> Text {
  if amount == 0 {
    return "any gas added today would start a repair or a replacement"
  }

  "up to {grams(amount)} may be added today without starting a repair or a replacement"
}

fn owed(repair: Repair, today: time.Date) -> Text {
  step = match repair.next {
    :work => "repair and initial test"
    :initial_test => "initial test"
    :follow_up_test(..) => "follow-up test"
  }

  "{step}, {due(repair.due(), today)} (opened {repair.opened})"
}

fn regime(current: Regime) -> Text {
  match current {
    :normal => "normal"
    :extra_during_repair => "extra, until a quiet period after the repair closes"
    :extra_after_repair(end) => "extra, until an inspection passes on or after {end}"
  }
}

fn outlook(current: Outlook, today: time.Date) -> Text {
  match current {
    :keep => "keep"
    :plan_replacement => "repeat leaker, plan its replacement"
    :replace_by(deadline) => "replace, {due(deadline, today)}"
  }
}

fn lapse(found: Lapse) -> Text {
  match found {
    :banned_refill(amount, ban) =>
      "{grams(amount)} added although refills were refused ({reason(ban)})"
    :test_out_of_turn(kind) => "{test_name(kind)} didn't count, as it wasn't the step owed"
    :test_while_shut_down(kind) => "{test_name(kind)} didn't count, as the circuit was shut down"
    :test_while_gas_is_out(kind) => "{test_name(kind)} didn't count, as most of the gas was out"
  }
}

table test_name(kind: Test) -> Str {
  :initial    => "initial test"
  :follow_up  => "follow-up test"
  :inspection => "inspection"
}
