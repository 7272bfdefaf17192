// Which of the lawyers' decisions stands on each finding.
//
// The days on which a decision fits a finding fall into unbroken runs, and it covers just one.
// That's the latest that had begun by the day that was being read, or else the first.
import time { Date }
import ./decision { Decision, Facts }
import ./directory { Directory }
import ./findings { Finding }
import ./ledger { CompanyId }
import ./links { Links }
import ./register { Register }
import ./screening { findings_on }

pub fn with_decisions(
  register: Register,
  directory: Directory,
  found: [Finding],
) -> List<(Finding, Decision?)> {
  var calendar = Calendar { register, directory, neighbors: neighbors_in(register, directory) }
  found.map(finding => (finding, calendar.decision_on(finding)))
}

// Screening is slow, so a day is only screened once, and only if a decision needs it.
type Calendar {
  register: read Register,
  directory: read Directory,
  neighbors: Links,
  screened: Map<Date, List<Facts>> = Map(),
}

// Earlier decisions are kept, but the latest that covers the day is the one that stands.
fn Calendar.decision_on(edit self, finding: Finding) -> Decision? {
  facts = try facts_in(finding)
  fitting = @register.decisions.filter(it => it.applies_to(facts))
  fitting.last_where(it => not @comes_back(it, finding.day))
}

// A run other than the first begins between this day and the one that was being read.
fn Calendar.comes_back(edit self, decision: Decision, day: Date) -> Bool {
  read_on = decision.read_on else decision.day
  days = @turning_days(decision.facts)
  for at in 1..days.size {
    if min(day, read_on) < days[at] <= max(day, read_on)
        and @fits(decision, days[at])
        and not @fits(decision, days[at - 1])
        and days[..at].reversed().any(earlier => @fits(decision, earlier)) {
      return true
    }
  }

  false
}

fn Calendar.fits(edit self, decision: Decision, day: Date) -> Bool {
  if not @screened.has(day) {
    @screened[day] = findings_on(@register, @directory, day).filter_map(facts_in)
  }

  @screened[day].any(facts => decision.applies_to(facts))
}

fn facts_in(finding: Finding) -> Facts? {
  if finding.issue is :clash(clash) { Facts(clash) } else { none }
}

// The days on which a pair's facts may change, in order.
fn Calendar.turning_days(self, facts: Facts) -> List<Date> {
  var days = Set<Date>()
  for _, matter in @register.matters {
    if not (matter.names(facts.client) or matter.names(facts.opponent)) { continue }
    for day in matter.turning_days(@register.policy) { days.add(day) }
  }

  related = @related_to([facts.client, facts.opponent])
  for id, company in @register.companies {
    if not related.has(id) { continue }
    for transfer in company.ledger.transfers { days.add(transfer.day) }
  }

  days.keys().sorted()
}

// Those that can be reached through neighbors. No deal in any other company bears on these.
fn Calendar.related_to(self, companies: [CompanyId]) -> Set<CompanyId> {
  var related = Set<CompanyId>(), waiting: List<CompanyId> = companies
  while waiting.pop() is some(company) {
    if related.add(company) { waiting.extend(@neighbors.from(company)) }
  }

  related
}

// Two companies are neighbors if one has ever had shares in the other, or if they may be the same.
fn neighbors_in(register: Register, directory: Directory) -> Links {
  var pairs = directory.guesses.map(it => (it.first, it.second))
  for id, company in register.companies {
    for transfer in company.ledger.transfers {
      if transfer.buyer is :company(holder) { pairs.push((holder, id)) }
    }
  }

  var links = Links()
  for (a, b) in pairs {
    links.add([a], b)
    links.add([b], a)
  }

  links
}
