// Which of the lawyers' decisions stands on each finding.
//
// The days on which a decision fits a finding fall into unbroken runs, and it covers just one.
// `Calendar.covers` has the rule for which. runs.stet finds the runs, and following.stet keeps
// track of a decision's own as the register changes.
import time { Date }
import ./decision { Decision, Facts, Followed, followed_among }
import ./directory { Directory }
import ./findings { Finding }
import ./ledger { CompanyId }
import ./links { Links }
import ./recorded { Recorded }
import ./register { Register }
import ./screening { findings_on }

part following
part runs

pub fn with_decisions(
  register: Register,
  directory: Directory,
  found: [Finding],
) -> List<(Finding, Decision?)> {
  var calendar = Calendar(register, directory)
  found.map(finding => (finding, calendar.decision_on(finding)))
}

// Earlier decisions are kept, but the latest that covers the day is the one that stands.
fn Calendar.decision_on(edit self, finding: Finding) -> Decision? {
  facts = try facts_in(finding)
  fitting = @register.decisions.filter(it => it.applies_to(facts))
  fitting.last_where(it => @covers(it, finding.day))
}

// The decision fits on `day`, and this says whether that day's run is the one that it covers.
fn Calendar.covers(edit self, decision: Decision, day: Date) -> Bool {
  days = @turning_days(decision.facts)
  (since, read_on) = (decision.tie_start(days[0]), decision.day_read())

  // A run that ends before the decision's own tie begins is an earlier tie.
  if not @is_unbroken(decision, day, since, days) { return false }

  // Of the others, it covers the latest that had begun by the day that was being read, or else the
  // first. So `own` is a day of the run that it covers.
  others = [since] + days.filter(it => since < it)
  preferred = others.filter(it => it <= read_on).reversed() + others.filter(it => read_on < it)

  // This one is in `day`'s own run, which saves screening it.
  known = others.last_where(it => it <= day) else since
  own = preferred.first_where(it => it == known or @fits(decision, it)) else panic("one is known")
  @is_unbroken(decision, min(own, known), max(own, known), days)
}
