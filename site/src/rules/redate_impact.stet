// The conflicts that moving a deal to another day would raise.
import time { Date }
import ./directory { Directory }
import ./findings { Finding, is_covered }
import ./ledger { Ledger }
import ./register { RecordedDeal, Refusal, Register }
import ./screening { findings_on }

// `after` has the deal on `new_day`. Each conflict has the first day on which it's new.
pub fn raised(
  before: Register,
  directory: Directory,
  deal: RecordedDeal,
  new_day: Date,
  after: Register,
) -> List<Finding> {
  // Before the earlier of the two dates, and from the later one on, the stakes are the same.
  (start, end) = (min(deal.day, new_day), max(deal.day, new_day))
  var found = List<Finding>()
  for day in before.days_from(start).filter(it => it < end) {
    known = findings_on(before, directory, day)
    for finding in findings_on(after, directory, day) {
      if finding.is_conflict()
          and not is_covered(finding, known)
          and not is_covered(finding, found) {
        found.push(finding)
      }
    }
  }

  found
}

// Moves the deal, unless that raises a conflict which wasn't `shown`. A tab may only hear of
// another's work, such as a new matter, as it saves.
pub fn confirm(edit register: Register, seen: Ledger, deal: RecordedDeal, new_day: Date, shown: [Finding]) {
  var after = copy register
  after.redate(seen, deal, new_day)
  if raised(register, Directory(register), deal, new_day, after).any(it => not shown.has(it)) {
    fail Refusal.unseen_conflict
  }

  register = after
}
