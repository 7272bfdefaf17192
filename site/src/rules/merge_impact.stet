// The conflicts that a merge would raise.
import time { Date }
import ./directory { Directory }
import ./findings { Finding }
import ./recorded { Conflict, Recorded }
import ./register { Merge, Register }

// Each has the first day, from `start` on, when neither record would have that conflict anyway.
pub fn raised(
  before: Register,
  directory: Directory,
  merge: Merge,
  after: Register,
  start: Date,
) -> List<Finding> {
  merged_directory = Directory(after)
  var found = Map<Conflict, Finding>()

  // A deal that the merge drops may have ended a conflict, so these are the days from before it.
  for day in before.days_from(start) {
    (was, now) = (Recorded(before, directory, day), Recorded(after, merged_directory, day))
    known = Set.of(was.conflicts().map(it => as_merged(it, merge)))
    for conflict in now.conflicts() {
      if not known.has(conflict) and not found.has(conflict) {
        found[conflict] = now.finding(conflict)
      }
    }
  }

  found.values()
}

fn as_merged(conflict: Conflict, merge: Merge) -> Conflict {
  Conflict { client: merge.survivor(conflict.client), opponent: merge.survivor(conflict.opponent) }
}
