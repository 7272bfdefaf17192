// The conflicts that moving a deal to another day would raise.
import time { Date }
import ./directory { Directory }
import ./findings { Finding }
import ./ledger { CompanyId, Ledger }
import ./register { RecordedDeal, Refusal, Register }
import ./screening { findings_on }

// `after` has the deal on `new_day`. Each conflict has the first day on which it's new.
pub fn raised(
  before: Register,
  directory: Directory,
  deal: RecordedDeal,
  new_day: Date,
  after: Register,
) -> List<Finding> {
  // Before the earlier of the two dates, and from the later one on, the stakes are the same.
  (start, end) = (min(deal.day, new_day), max(deal.day, new_day))
  var found = Map<Parties, Finding>()
  for day in before.days_from(start).filter(it => it < end) {
    known = conflicts_on(before, day)
    fresh = conflicts_on(after, day).keys().filter(it => not known.has(it) and not found.has(it))
    if fresh.is_empty() { continue }
    screened = findings_on(after, directory, day)
    for parties in fresh {
      found[parties] = screened.first_where(it => parties_to(it) == parties)
        else panic("screening finds every conflict")
    }
  }

  found.values()
}

data Parties { client: CompanyId, opponent: CompanyId }

// Screening tries every guess, which is too slow to do for each day as a date is typed. No guess
// makes a conflict, so this finds the pairs without them, and only their paths need screening.
fn conflicts_on(register: Register, day: Date) -> Set<Parties> {
  open = register.matters.values().filter(it => it.status(day, register.policy) == :open)
  opponents = Set.of(open.flat_map(it => it.opponents))
  families = register.families_on(day)
  var found = Set<Parties>()
  for client in Set.of(open.flat_map(it => it.clients)) {
    for opponent in opponents {
      if families.tie(client, opponent)?.is_control() == true {
        found.add(Parties { client, opponent })
      }
    }
  }

  found
}

// A party to one of the firm's matters is its own first candidate.
fn parties_to(finding: Finding) -> Parties? {
  :clash(it) = finding.issue else return none
  Parties {
    client: try it.client.candidates.first()?.company,
    opponent: try it.opponent.candidates.first()?.company,
  }
}

// Moves the deal, unless that raises a conflict which wasn't `shown`. A tab may only hear of
// another's work, such as a new matter, as it saves.
pub fn confirm(
  edit register: Register,
  seen: Ledger,
  deal: RecordedDeal,
  new_day: Date,
  shown: [Finding],
) {
  var after = copy register
  after.redate(seen, deal, new_day)
  if raised(register, Directory(register), deal, new_day, after).any(it => not shown.has(it)) {
    fail Refusal.unseen_conflict
  }

  register = after
}
