// The conflicts that moving a deal to another day would raise, and the parties whose ownership it
// would leave incomplete.
import time { Date }
import ./directory { Directory }
import ./findings { Finding }
import ./ledger { CompanyId, Holder, Ledger, Transfer, balance }
import ./meaning { AsOf }
import ./proofs/holdings { same_holdings_keep_conflicts, same_holdings_keep_tracing }
import ./proofs/quiet_days { latest, quiet_days_add_nothing }
import ./recorded { Conflict, Recorded }
import ./register { RecordedDeal, Refusal, Register }
import ./screening { gap_of, is_traced }
import ./snapshot { Party }

part proofs/redate_impact

// What one finding on the list is about.
type Point = conflict(Conflict) | gap(party: CompanyId)

// The register with the deal on its old day, and on its new one.
spec data Change { before: Register, after: Register }

spec fn Change.has_families(self, day: Date) -> Bool {
  AsOf { register: @before, day }.has_families() and AsOf { register: @after, day }.has_families()
}

// On this day the two are in conflict, or the party isn't traced, and that's only so with the
// change.
spec fn Change.raises(self, point: Point, day: Date) -> Bool {
  opaque

  (was, now) = (AsOf { register: @before, day }, AsOf { register: @after, day })
  @has_families(day) and match point {
    :conflict(it) =>
      now.is_conflict(it.client, it.opponent) and not was.is_conflict(it.client, it.opponent)
    :gap(party) => (now.is_client(party) or now.is_opponent(party))
      and was.is_traced(party)
      and not now.is_traced(party)
  }
}

// This is about every day, and not just those that are looked at.
spec fn Change.is_listed_in(self, listed: [Finding]) -> Bool {
  opaque

  every point: Point {
    every day: Date {
      if @raises(point, day) { listed.any(it => @is_shown_by(it, point) and it.day <= day) }
    }
  }
}

// Each is new, and no two are about the same point.
spec fn Change.justifies(self, listed: [Finding]) -> Bool {
  (every it in listed {
    any point: Point { @is_shown_by(it, point) }
  })
    and every j in 0..listed.size {
      every i in 0..j {
        every point: Point {
          not (@is_about(listed[i], point) and @is_about(listed[j], point))
        }
      }
    }
}

spec fn Change.is_about(self, finding: Finding, point: Point) -> Bool {
  match point {
    :conflict(it) => finding.is_conflict() and finding.is_between(it.client, it.opponent)
    :gap(party) => finding.issue is :gap(it) and @after.is_name_of(party, it.party)
  }
}

// It's about the point, on a day when that's new.
spec fn Change.is_shown_by(self, finding: Finding, point: Point) -> Bool {
  opaque

  @is_about(finding, point) and @raises(point, finding.day)
}

// `after` has the deal on `new_day`. Each finding has the first day on which it's new.
pub fn raised(
  before: Register,
  directory: Directory,
  deal: RecordedDeal,
  new_day: Date,
  after: Register,
) -> List<Finding> {
  spec change = Change { before, after }
  spec is_own = after.is_redated(before, deal, new_day)
  claim if is_own { change.is_listed_in(result) and change.justifies(result) }

  // Before the earlier of the two dates, and from the later one on, the stakes are the same.
  (start, end) = (min(deal.day, new_day), max(deal.day, new_day))
  days = before.days_from(start).filter(it => it < end)
  var found = Map<Point, Finding>()
  for at, day in days {
    invariant every earlier in days[..at] { change.is_found_in(found, earlier) }
    invariant every point, it in found { change.is_shown_by(it, point) and days[..at].has(it.day) }

    prove every earlier in days[..at] { earlier <= day }
    add_raised(edit found, Recorded(before, directory, day), Recorded(after, directory, day))
    prove every point: Point { found.has(point) or not change.raises(point, day) }
    prove every _, it in found { it.day <= day }
    prove change.is_found_in(found, day)
  }

  prove if is_own {
    change.is_listed_in(found.values()) and change.justifies(found.values())
  } by {
    each_is_listed_once(change, found)
    checked_days_are_enough(change, deal, new_day, days, found)
  }

  found.values()
}

spec fn change_between(was: Recorded, now: Recorded) -> Change {
  Change { before: was.register, after: now.register }
}

// `found` has all that it had, and anything else is about a point that's new on this day.
spec fn Change.adds_to(
  self,
  had: Map<Point, Finding>,
  found: Map<Point, Finding>,
  day: Date,
) -> Bool {
  (every point, it in had { found.get(point) == it }) and every point, it in found {
    had.has(point) or (it.day == day and @is_shown_by(it, point))
  }
}

// `was` and `now` are one day, with the deal on its old date and on its new one.
fn add_raised(edit found: Map<Point, Finding>, was: Recorded, now: Recorded) {
  spec change = change_between(was, now)
  proved require was.day == now.day
  claim change.has_families(now.day) and change.adds_to(old found, found, now.day)
  claim every point: Point { found.has(point) or not change.raises(point, now.day) }

  add_conflicts(edit found, was, now)
  add_gaps(edit found, was, now)
  prove every point: Point {
    match point {
      :conflict(it) => found.has(:conflict(it)) or not change.raises(:conflict(it), now.day)
      :gap(party) => found.has(:gap(party)) or not change.raises(:gap(party), now.day)
    }
  }
}

fn add_conflicts(edit found: Map<Point, Finding>, was: Recorded, now: Recorded) {
  spec change = change_between(was, now)
  proved require was.day == now.day
  claim change.adds_to(old found, found, now.day)
  claim every it: Conflict {
    found.has(:conflict(it)) or not change.raises(:conflict(it), now.day)
  }

  unlisted = now.conflicts().filter(it => not found.has(:conflict(it)))
  if unlisted.is_empty() { return }

  known = Set.of(was.conflicts())
  fresh = unlisted.filter(it => not known.has(it))
  prove every it: Conflict {
    fresh.has(it) == (change.raises(:conflict(it), now.day) and not found.has(:conflict(it)))
  }

  // The form goes by the clients' open matters, where the Conflicts tab also counts closed ones.
  clients = clients_in_open_matters(now.register, now.day)
  in_order = fresh.sorted_by(it => clients.find(it.client) else panic("it's a current client"))
  for conflict in in_order { found[:conflict(conflict)] = now.finding(conflict) }
}

fn clients_in_open_matters(register: Register, day: Date) -> List<CompanyId> {
  open = register.matters.values().filter(it => it.status(day, register.policy) == :open)
  open.flat_map(it => it.clients)
}

fn add_gaps(edit found: Map<Point, Finding>, was: Recorded, now: Recorded) {
  spec change = change_between(was, now)
  proved require was.day == now.day
  claim change.adds_to(old found, found, now.day)
  claim every party: CompanyId {
    found.has(:gap(party)) or not change.raises(:gap(party), now.day)
  }

  parties = now.clients + now.opponents
  prove every it in parties { is_party_of(it, now) }
  prove every id: CompanyId {
    if change.raises(:gap(id), now.day) { parties.any(it => it.company() == id) }
  }

  for at, party in parties {
    invariant change.adds_to(old found, found, now.day)
    invariant every done in parties[..at] {
      done.company() is some(id) and (found.has(:gap(id)) or not change.raises(:gap(id), now.day))
    }

    point = Point.gap(party.own_record().company)
    prove change.raises(point, now.day)
      == (is_traced(was.families.chart, party) and not is_traced(now.families.chart, party))

    issue = gap_of(now.families.chart, party) else continue
    if gap_of(was.families.chart, party) is none and not found.has(point) {
      finding = Finding { day: now.day, issue }
      prove change.is_shown_by(finding, point)
      found[point] = finding
    }
  }
}

// Moves the deal, unless that raises something which wasn't `shown`. A tab may only hear of
// another's work, such as a new matter, as it saves.
pub fn confirm(
  edit register: Register,
  seen: Ledger,
  deal: RecordedDeal,
  new_day: Date,
  shown: [Finding],
) {
  claim if fails {
    identical(register, old register)
  } else {
    register.is_redated(old register, deal, new_day)
      and Change { before: old register, after: register }.is_listed_in(shown)
  }

  var after = copy register
  after.redate(seen, deal, new_day)
  unseen =
    raised(register, Directory(register), deal, new_day, after).filter(it => not shown.has(it))
  if unseen.any(it => it.is_conflict()) { fail Refusal.unseen_conflict }
  if not unseen.is_empty() { fail Refusal.unseen_gap }
  register = after
}
