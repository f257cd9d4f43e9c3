// Works out how much of the gas that's added to one circuit replaces gas that leaked.
import time
import ./units { Date, Grams }

const days_in_year = 365

// All the leakage that was made up on one day.
type Loss { date: Date, grams: Size }

pub type Ledger {
  // Gas that was recovered from this circuit and hasn't been put back or written off.
  pub readonly held: Size = 0,
  // One loss a day, for one year, which keeps each sum short however long the log is.
  losses: List<Loss> = [],
}

pub fn Ledger.new() -> Ledger { Ledger {} }

// The leakage of the 365 days that end with `day`, as `add` defines it.
pub spec fn Ledger.year_total(self, day: Date) -> Int { counted(@losses, day) }

// `today` is no earlier than the latest addition.
pub fn Ledger.leaked_in_year(self, today: Date) -> Size {
  proved require @year_total(today) <= 1 << 56

  claim never panics
  claim result == @year_total(today)

  // Waiting never raises it.
  claim every day: Date {
    if time.days_between(today, day) >= 0 { @year_total(day) <= result }
  }

  @losses.sum(loss => if is_within_year(loss.date, today) { loss.grams } else { 0 })
}

fn is_within_year(date: Date, today: Date) -> Bool { time.days_between(date, today) < days_in_year }

pub fn Ledger.recover(edit self, grams: Grams) {
  claim @held == old @held + grams
  claim every day: Date { @year_total(day) == (old self).year_total(day) }

  @held += grams
}

pub fn Ledger.write_off(edit self, grams: Grams) {
  proved require grams <= @held

  claim @held == old @held - grams
  claim every day: Date { @year_total(day) == (old self).year_total(day) }

  @held -= grams
}

// Records gas that was added, and returns how much of it counts as leakage.
pub fn Ledger.add(edit self, today: Date, grams: Grams) -> Size {
  claim result == max(grams - old @held, 0)
  claim @held == max(old @held - grams, 0)

  // From today on, that leakage counts for exactly 365 days, and earlier leakage counts as it did.
  claim every day: Date {
    if time.days_between(today, day) >= 0 {
      @year_total(day)
        == (old self).year_total(day) + if time.days_between(today, day) < 365 { result } else { 0 }
    }
  }

  put_back = min(grams, @held)
  leaked = grams - put_back
  @held -= put_back

  forget_old_losses(edit @losses, today)
  add_loss(edit @losses, today, leaked)
  leaked
}

// What these losses come to in the year that ends with `day`.
spec fn counted(losses: [Loss], day: Date) -> Int {
  losses.sum(loss => if is_within_year(loss.date, day) { loss.grams } else { 0 })
}

fn forget_old_losses(edit losses: List<Loss>, today: Date) {
  claim every day: Date {
    if time.days_between(today, day) >= 0 { counted(losses, day) == counted(old losses, day) }
  }

  losses.retain(loss => is_within_year(loss.date, today))
}

fn add_loss(edit losses: List<Loss>, date: Date, grams: Size) {
  claim every day: Date {
    counted(losses, day)
      == counted(old losses, day) + if is_within_year(date, day) { grams } else { 0 }
  }

  var loss = Loss { date, grams }
  if losses.last() is some(latest) and latest.date == date {
    loss.grams += latest.grams
    _ = losses.pop()
  }

  losses.push(loss)
}
