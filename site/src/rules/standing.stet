// Which of the lawyers' decisions stands on each finding.
//
// The days on which a decision fits a finding fall into unbroken runs, and it covers just one.
// Those that have ended by its `since` are earlier ties. Of the others, it's the latest that had
// begun by the day that was being read, or else the first.
import time { Date }
import ./decision { Decision, Facts }
import ./directory { Directory }
import ./findings { Finding }
import ./ledger { CompanyId }
import ./links { Links }
import ./recorded { Recorded }
import ./register { Register }
import ./screening { findings_on }

part following

pub fn with_decisions(
  register: Register,
  directory: Directory,
  found: [Finding],
) -> List<(Finding, Decision?)> {
  var calendar = Calendar(register, directory)
  found.map(finding => (finding, calendar.decision_on(finding)))
}

// Screening is slow, so a day is only screened if a decision needs it, and the answer is kept.
// `screened` goes by the day, and by whether only conflicts were wanted.
type Calendar {
  register: read Register,
  directory: read Directory,
  neighbors: Links,
  screened: Map<(Date, Bool), List<Facts>> = Map(),
}

fn Calendar.new(register: Register, directory: Directory) -> Calendar {
  Calendar { register, directory, neighbors: neighbors_in(register, directory) }
}

// Earlier decisions are kept, but the latest that covers the day is the one that stands.
fn Calendar.decision_on(edit self, finding: Finding) -> Decision? {
  facts = try facts_in(finding)
  fitting = @register.decisions.filter(it => it.applies_to(facts))
  fitting.last_where(it => @covers(it, finding.day))
}

// The decision fits on this day.
fn Calendar.covers(edit self, decision: Decision, day: Date) -> Bool {
  days = @turning_days(decision.facts)
  since = decision.since else return not @comes_back(decision, days, day)
  days.all(it => it <= day or since < it or @fits(decision, it))
    and not @comes_back(decision, [since] + days.filter(it => since < it), day)
}

// Among `days`, a run other than the first begins between this day and the one that was being read.
fn Calendar.comes_back(edit self, decision: Decision, days: [Date], day: Date) -> Bool {
  read_on = decision.read_on else decision.day
  for at in 1..days.size {
    if min(day, read_on) < days[at] <= max(day, read_on)
        and @fits(decision, days[at])
        and not @fits(decision, days[at - 1])
        and days[..at].reversed().any(earlier => @fits(decision, earlier)) {
      return true
    }
  }

  false
}

fn Calendar.fits(edit self, decision: Decision, day: Date) -> Bool {
  wanted = (day, decision.facts.is_conflict)
  if not @screened.has(wanted) {
    found = if decision.facts.is_conflict {
      now = Recorded(@register, @directory, day)
      now.conflicts().map(it => now.finding(it))
    } else {
      findings_on(@register, @directory, day)
    }

    @screened[wanted] = found.filter_map(facts_in)
  }

  @screened[wanted].any(facts => decision.applies_to(facts))
}

fn facts_in(finding: Finding) -> Facts? {
  if finding.issue is :clash(clash) { Facts(clash) } else { none }
}

// The days on which a pair's facts may change, in order.
fn Calendar.turning_days(self, facts: Facts) -> List<Date> {
  var days = Set<Date>()
  for _, matter in @register.matters {
    if not (matter.names(facts.client) or matter.names(facts.opponent)) { continue }
    for day in matter.turning_days(@register.policy) { days.add(day) }
  }

  related = @related_to([facts.client, facts.opponent])
  for id, company in @register.companies {
    if not related.has(id) { continue }
    for transfer in company.ledger.transfers { days.add(transfer.day) }
  }

  days.keys().sorted()
}

// Those that can be reached through neighbors. No deal in any other company bears on these.
fn Calendar.related_to(self, companies: [CompanyId]) -> Set<CompanyId> {
  var related = Set<CompanyId>(), waiting: List<CompanyId> = companies
  while waiting.pop() is some(company) {
    if related.add(company) { waiting.extend(@neighbors.from(company)) }
  }

  related
}

// Two companies are neighbors if one has ever had shares in the other, or if they may be the same.
fn neighbors_in(register: Register, directory: Directory) -> Links {
  var pairs = directory.guesses.map(it => (it.first, it.second))
  for id, company in register.companies {
    for transfer in company.ledger.transfers {
      if transfer.buyer is :company(holder) { pairs.push((holder, id)) }
    }
  }

  var links = Links()
  for (a, b) in pairs {
    links.add([a], b)
    links.add([b], a)
  }

  links
}
