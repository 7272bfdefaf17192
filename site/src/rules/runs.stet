// The unbroken runs of days on which a decision fits a finding.
part of standing

// `end` is the first day after it.
type Run { start: Date, end: Date? }

fn Run.lasts_to(self, day: Date) -> Bool { not (@end is some(end) and end <= day) }

fn Run.meets(self, other: Run) -> Bool { @lasts_to(other.start) and other.lasts_to(@start) }

// Screening is slow, so a day is only screened if a decision needs it, and the answer is kept.
// `screened` goes by the day, and by whether only conflicts were wanted.
type Calendar {
  register: read Register,
  directory: read Directory,
  neighbors: Links,
  screened: Map<(Date, Bool), List<Facts>> = Map(),
}

fn Calendar.new(register: Register, directory: Directory) -> Calendar {
  Calendar { register, directory, neighbors: neighbors_in(register, directory) }
}

// The decision applies to one of this day's findings.
fn Calendar.fits(edit self, decision: Decision, day: Date) -> Bool {
  wanted = (day, decision.facts.is_conflict)
  if not @screened.has(wanted) {
    found = if decision.facts.is_conflict {
      now = Recorded(@register, @directory, day)
      now.conflicts().map(it => now.finding(it))
    } else {
      findings_on(@register, @directory, day)
    }

    @screened[wanted] = found.filter_map(facts_in)
  }

  @screened[wanted].any(facts => decision.applies_to(facts))
}

fn facts_in(finding: Finding) -> Facts? {
  if finding.issue is :clash(clash) { Facts(clash) } else { none }
}

// The run that goes on from a day on which the decision fits, as far as these turning days show.
fn Calendar.run_from(edit self, decision: Decision, start: Date, days: [Date]) -> Run {
  Run { start, end: days.first_where(it => start < it and not @fits(decision, it)) }
}

// This screens every turning day. That's too slow for showing or recording a decision, so those use
// the next two functions, which only screen the days that they need.
fn Calendar.runs(edit self, decision: Decision) -> List<Run> {
  days = @turning_days(decision.facts)
  var runs = List<Run>()
  for day in days {
    if runs.last()?.lasts_to(day) != true and @fits(decision, day) {
      runs.push(@run_from(decision, day, days))
    }
  }

  runs
}

// The decision fits on `start`, and this says whether that day's run lasts to `last`.
fn Calendar.is_unbroken(
  edit self,
  decision: Decision,
  start: Date,
  last: Date,
  days: [Date],
) -> Bool {
  @run_from(decision, start, days.filter(it => it <= last)).lasts_to(last)
}

// The first day of the run that has `day`, or else `day` itself.
fn Calendar.start_of_run(edit self, decision: Decision, day: Date) -> Date {
  var start = day
  for earlier in reverse @turning_days(decision.facts).filter(it => it <= day) {
    if not @fits(decision, earlier) { break }
    start = earlier
  }

  start
}

// The days on which a pair's facts may change, in order. A run only begins or ends on one of these.
fn Calendar.turning_days(self, facts: Facts) -> List<Date> {
  var days = Set<Date>()
  for _, matter in @register.matters {
    if not (matter.names(facts.client) or matter.names(facts.opponent)) { continue }
    for day in matter.turning_days(@register.policy) { days.add(day) }
  }

  related = @related_to([facts.client, facts.opponent])
  for id, company in @register.companies {
    if not related.has(id) { continue }
    for transfer in company.ledger.transfers { days.add(transfer.day) }
  }

  days.keys().sorted()
}

// Those that can be reached through neighbors. No deal in any other company bears on these.
fn Calendar.related_to(self, companies: [CompanyId]) -> Set<CompanyId> {
  var related = Set<CompanyId>(), waiting: List<CompanyId> = companies
  while waiting.pop() is some(company) {
    if related.add(company) { waiting.extend(@neighbors.from(company)) }
  }

  related
}

// Two companies are neighbors if one has ever had shares in the other, or if they may be the same.
fn neighbors_in(register: Register, directory: Directory) -> Links {
  var pairs = directory.guesses.map(it => (it.first, it.second))
  for id, company in register.companies {
    for transfer in company.ledger.transfers {
      if transfer.buyer is :company(holder) { pairs.push((holder, id)) }
    }
  }

  Links.both_ways(pairs)
}
