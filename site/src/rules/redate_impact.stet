// The conflicts that moving a deal to another day would raise.
import time { Date }
import ./directory { Directory }
import ./findings { Finding, is_covered }
import ./register { RecordedDeal, Register }
import ./screening { findings_on }

// `after` has the deal on `new_day`. Each conflict has the first day on which it's new.
pub fn raised(
  before: Register,
  directory: Directory,
  deal: RecordedDeal,
  new_day: Date,
  after: Register,
) -> List<Finding> {
  // Before the earlier of the two dates, and from the later one on, the stakes are the same.
  (start, end) = (min(deal.day, new_day), max(deal.day, new_day))
  var found = List<Finding>()
  for day in before.days_from(start).filter(it => it < end) {
    known = findings_on(before, directory, day)
    for finding in findings_on(after, directory, day) {
      if finding.is_conflict()
          and not is_covered(finding, known)
          and not is_covered(finding, found) {
        found.push(finding)
      }
    }
  }

  found
}
