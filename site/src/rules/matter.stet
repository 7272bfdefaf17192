// A piece of work, with the companies that the firm acts for and against.
import json { Json }
import time { Date }
import ./ledger { CompanyId }
import ./policy { Policy }

pub type MatterId = Int

pub data Matter {
  title: Text,
  clients: List<CompanyId>,
  opponents: List<CompanyId>,
  opened: Date,
  closed: Date? = none,
}

pub Matter is Json

pub table Side | label: Str {
  client       | "Client"
  opponent     | "Opponent"
}

pub Side is Json

pub table Status  | label: Str {
  not_yet_open    | "Not yet open"
  open            | "Open"
  recently_closed | "Recently closed"
  closed          | "Closed"
}

pub fn Matter.companies_on(self, side: Side) -> [CompanyId] {
  if side == :client { @clients } else { @opponents }
}

pub fn Matter.names(self, company: CompanyId) -> Bool {
  @clients.has(company) or @opponents.has(company)
}

pub fn Matter.status(self, day: Date, policy: Policy) -> Status {
  if day < @opened { return :not_yet_open }
  closed = @closed else return :open
  if day < closed { return :open }
  if closed.plus_months(policy.lookback_months) is some(end) and end <= day {
    :closed
  } else {
    :recently_closed
  }
}

// The firm still owes something to a recent client, but nothing follows from a past opponent.
pub table counts(status: Status, side: Side) -> Bool {
  :open            | _       => true
  :recently_closed | :client => true
  _                | _       => false
}
