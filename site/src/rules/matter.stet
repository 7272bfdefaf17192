// A piece of work, with the companies that the firm acts for and against.
import json { Json }
import time { Date }
import ./ledger { CompanyId }
import ./policy { Policy }

pub type MatterId = Int

pub data Matter {
  title: Text,
  clients: List<CompanyId>,
  opponents: List<CompanyId>,
  opened: Date,
  closed: Date? = none,
}

pub Matter is Json

pub table Side | label: Str {
  client       | "Client"
  opponent     | "Opponent"
}

pub Side is Json

pub table Status  | label: Str {
  not_yet_open    | "Not yet open"
  open            | "Open"
  recently_closed | "Recently closed"
  closed          | "Closed"
}

pub fn Matter.companies_on(self, side: Side) -> [CompanyId] {
  if side == :client { @clients } else { @opponents }
}

pub fn Matter.names(self, company: CompanyId) -> Bool {
  @clients.has(company) or @opponents.has(company)
}

pub fn Matter.opposes(self, client: CompanyId, opponent: CompanyId) -> Bool {
  @clients.has(client) and @opponents.has(opponent)
}

// A matter stops being open on its closing date.
pub spec fn Matter.is_open_on(self, day: Date) -> Bool {
  @opened <= day and not (@closed is some(closed) and closed <= day)
}

// It's open, or its look-back has yet to end.
spec fn Matter.is_recent_on(self, day: Date, policy: Policy) -> Bool {
  @opened <= day
    and not (@closed is some(closed) and are_months_apart(closed, day, policy.lookback_months))
}

pub spec fn Matter.counts_on(self, day: Date, policy: Policy, side: Side) -> Bool {
  opaque

  claim if @is_open_on(day) { result }

  if side == :client { @is_recent_on(day, policy) } else { @is_open_on(day) }
}

// In a month that's too short to have the same date, its last day stands for that.
spec fn are_months_apart(from: Date, to: Date, months: Int) -> Bool {
  passed = (to.year - from.year) * 12 + to.month - from.month
  passed > months
    or (passed == months and to.day >= min(from.day, time.month_length(to.year, to.month)))
}

pub fn Matter.status(self, day: Date, policy: Policy) -> Status {
  claim (result == :open) == @is_open_on(day)
  claim every side: Side { counts(result, side) == @counts_on(day, policy, side) }

  if day < @opened { return :not_yet_open }
  closed = @closed else return :open
  if day < closed { return :open }
  if closed.plus_months(policy.lookback_months) is some(end) and end <= day {
    :closed
  } else {
    :recently_closed
  }
}

// Its status is the same from each of these days until the next.
pub fn Matter.turning_days(self, policy: Policy) -> List<Date> {
  claim every day: Date {
    every next: Date {
      if day < next and @status(day, policy) != @status(next, policy) {
        result.any(it => day < it and it <= next)
      }
    }
  }

  closed = @closed else return [@opened]
  end = closed.plus_months(policy.lookback_months) else return [@opened, closed]
  [@opened, closed, end]
}

// The firm still owes something to a recent client, but nothing follows from a past opponent.
pub table counts(status: Status, side: Side) -> Bool {
  :open            | _       => true
  :recently_closed | :client => true
  _                | _       => false
}
