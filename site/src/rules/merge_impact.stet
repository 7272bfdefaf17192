// The conflicts that a merge would raise.
import time { Date }
import ./directory { Directory }
import ./findings { Finding }
import ./ledger { CompanyId }
import ./register { Merge, Register }
import ./screening { findings_on }

// Each has the first day, from `start` on, when neither record would have that conflict anyway.
pub fn raised(
  before: Register,
  directory: Directory,
  merge: Merge,
  after: Register,
  start: Date,
) -> List<Finding> {
  merged_directory = Directory(after)
  var found = Map<(CompanyId, CompanyId), Finding>()

  // A deal that the merge drops may have ended a conflict, so these are the days from before it.
  for day in before.days_from(start) {
    known =
      Set.of(findings_on(before, directory, day).filter_map(it => conflict_between(it, merge)))
    for finding in findings_on(after, merged_directory, day) {
      parties = conflict_between(finding, merge) else continue
      if not known.has(parties) { _ = found.get_or_insert(parties, finding) }
    }
  }

  found.values()
}

// The client and the opponent, as they'd be after the merge.
fn conflict_between(finding: Finding, merge: Merge) -> (CompanyId, CompanyId)? {
  if finding.issue is :clash(it) and it.is_conflict() {
    return (merge.survivor(it.client_as.company), merge.survivor(it.opponent_as.company))
  }

  none
}
