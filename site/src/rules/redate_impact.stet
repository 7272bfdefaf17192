// The conflicts that moving a deal to another day would raise, and the parties whose ownership it
// would leave incomplete.
import time { Date }
import ./directory { Directory }
import ./families { Families }
import ./findings { Finding, Gap }
import ./ledger { CompanyId, Holder, Ledger, Transfer, balance }
import ./matter { Side, counts }
import ./meaning { AsOf }
import ./proofs/holdings { same_holdings_keep_conflicts, same_holdings_keep_tracing }
import ./proofs/quiet_days { latest, quiet_days_add_nothing }
import ./register { RecordedDeal, Refusal, Register }
import ./screening { findings_on }

part proofs/redate_impact

data Parties { client: CompanyId, opponent: CompanyId }

// What one finding on the list is about.
type Point = conflict(Parties) | gap(party: CompanyId)

// The register with the deal on its old day, and on its new one.
spec data Change { before: Register, after: Register }

spec fn Change.has_families(self, day: Date) -> Bool {
  AsOf { register: @before, day }.has_families() and AsOf { register: @after, day }.has_families()
}

// On this day the two are in conflict, or the party isn't traced, and that's only so with the
// change.
spec fn Change.raises(self, point: Point, day: Date) -> Bool {
  opaque

  (was, now) = (AsOf { register: @before, day }, AsOf { register: @after, day })
  @has_families(day) and match point {
    :conflict(it) =>
      now.is_conflict(it.client, it.opponent) and not was.is_conflict(it.client, it.opponent)
    :gap(party) => (now.is_client(party) or now.is_opponent(party))
      and was.is_traced(party)
      and not now.is_traced(party)
  }
}

// This is about every day, and not just those that are looked at.
spec fn Change.is_listed_in(self, listed: [Finding]) -> Bool {
  opaque

  every point: Point {
    every day: Date {
      if @raises(point, day) { listed.any(it => @is_shown_by(it, point) and it.day <= day) }
    }
  }
}

// Each is new, and no two are about the same point.
spec fn Change.justifies(self, listed: [Finding]) -> Bool {
  (every it in listed {
    any point: Point { @is_shown_by(it, point) }
  })
    and every j in 0..listed.size {
      every i in 0..j {
        every point: Point {
          not (@is_about(listed[i], point) and @is_about(listed[j], point))
        }
      }
    }
}

spec fn Change.is_about(self, finding: Finding, point: Point) -> Bool {
  match point {
    :conflict(it) => finding.is_conflict() and finding.is_between(it.client, it.opponent)
    :gap(party) => finding.issue is :gap(it) and @after.is_name_of(party, it.party)
  }
}

// It's about the point, on a day when that's new.
spec fn Change.is_shown_by(self, finding: Finding, point: Point) -> Bool {
  opaque

  @is_about(finding, point) and @raises(point, finding.day)
}

// `after` has the deal on `new_day`. Each finding has the first day on which it's new.
pub fn raised(
  before: Register,
  directory: Directory,
  deal: RecordedDeal,
  new_day: Date,
  after: Register,
) -> List<Finding> {
  spec change = Change { before, after }
  spec is_own = directory.is_from(before) and after.is_redated(before, deal, new_day)
  claim if is_own { change.is_listed_in(result) and change.justifies(result) }

  prove if is_own { directory.is_from(after) } by {
    directory.outlasts_redating(before, deal, new_day, after)
  }

  // Before the earlier of the two dates, and from the later one on, the stakes are the same.
  (start, end) = (min(deal.day, new_day), max(deal.day, new_day))
  days = before.days_from(start).filter(it => it < end)
  var found = Map<Point, Finding>()
  for at, day in days {
    invariant if is_own {
      every earlier in days[..at] { change.is_found_in(found, earlier) }
    }

    invariant if is_own {
      every point, it in found { change.is_shown_by(it, point) and days[..at].has(it.day) }
    }

    prove every earlier in days[..at] { earlier <= day }
    add_raised_on(edit found, before, directory, after, day)
    prove if is_own { change.is_found_in(found, day) }
  }

  prove if is_own {
    change.is_listed_in(found.values()) and change.justifies(found.values())
  } by {
    each_is_listed_once(change, found)
    checked_days_are_enough(change, deal, new_day, days, found)
  }

  found.values()
}

fn add_raised_on(
  edit found: Map<Point, Finding>,
  before: Register,
  directory: Directory,
  after: Register,
  day: Date,
) {
  spec change = Change { before, after }
  claim change.has_families(day)
  claim every point, it in old found { found.get(point) == it }
  claim every point: Point { found.has(point) or not change.raises(point, day) }
  claim if directory.is_from(after) {
    every point, it in found {
      (old found).has(point) or (it.day == day and change.is_shown_by(it, point))
    }
  }

  (was, now) = (before.families_on(day), after.families_on(day))
  add_conflicts(edit found, before, was, after, now, directory, day)
  add_gaps(edit found, before, was, after, now, day)
  prove every point: Point {
    match point {
      :conflict(it) => found.has(:conflict(it)) or not change.raises(:conflict(it), day)
      :gap(party) => found.has(:gap(party)) or not change.raises(:gap(party), day)
    }
  }
}

spec fn are_families_of(families: Families, register: Register, day: Date) -> Bool {
  register.families_on(day) returns _ and identical(families, register.families_on(day))
}

fn add_conflicts(
  edit found: Map<Point, Finding>,
  before: Register,
  was: Families,
  after: Register,
  now: Families,
  directory: Directory,
  day: Date,
) {
  spec change = Change { before, after }
  proved require are_families_of(was, before, day) and are_families_of(now, after, day)
  claim every point, it in old found { found.get(point) == it }
  claim every it: Parties {
    found.has(:conflict(it)) or not change.raises(:conflict(it), day)
  }

  claim if directory.is_from(after) {
    every point, it in found {
      (old found).has(point) or (it.day == day and change.is_shown_by(it, point))
    }
  }

  known = Set.of(conflicts_on(before, was, day))
  fresh =
    conflicts_on(after, now, day).filter(it => not known.has(it) and not found.has(:conflict(it)))
  prove every it: Parties {
    fresh.has(it) == (change.raises(:conflict(it), day) and not found.has(:conflict(it)))
  }

  if fresh.is_empty() { return }

  screened = findings_on(after, directory, day)
  for parties in fresh {
    finding = screened.first_where(it => parties_to(it) == parties)
      else panic("screening finds every conflict")
    prove if directory.is_from(after) {
      finding.day == day and change.is_shown_by(finding, :conflict(parties))
    }

    found[:conflict(parties)] = finding
  }
}

fn add_gaps(
  edit found: Map<Point, Finding>,
  before: Register,
  was: Families,
  after: Register,
  now: Families,
  day: Date,
) {
  spec change = Change { before, after }
  proved require are_families_of(was, before, day) and are_families_of(now, after, day)
  claim every point, it in old found { found.get(point) == it }
  claim every party: CompanyId {
    found.has(:gap(party)) or not change.raises(:gap(party), day)
  }

  claim every point, it in found {
    (old found).has(point) or (it.day == day and change.is_shown_by(it, point))
  }

  fresh = (parties_on(after, :client, day) + parties_on(after, :opponent, day)).filter(
    it => not now.chart.incomplete_lineage(it).is_empty()
      and was.chart.incomplete_lineage(it).is_empty()
  )
  prove every party: CompanyId { fresh.has(party) == change.raises(:gap(party), day) }

  for party in fresh {
    gap = Gap { party: after.name_of(party), untraced: now.chart.incomplete_lineage(party) }
    finding = Finding { day, issue: :gap(gap) }
    prove change.is_shown_by(finding, :gap(party))
    if not found.has(:gap(party)) { found[:gap(party)] = finding }
  }
}

// These include a past client, until the look-back ends.
fn parties_on(register: Register, side: Side, day: Date) -> List<CompanyId> {
  claim every id: CompanyId { result.has(id) == register.is_party(id, side, day) }

  counted = register.matters.values().filter(it => counts(it.status(day, register.policy), side))
  listed = counted.flat_map(it => it.companies_on(side))
  prove every id: CompanyId {
    listed.has(id) == counted.any(it => it.companies_on(side).has(id))
  }

  listed
}

// Screening tries every guess, which is too slow to do for each day as a date is typed. No guess
// makes a conflict, so this finds the pairs without them, and only their paths need screening.
fn conflicts_on(register: Register, families: Families, day: Date) -> List<Parties> {
  spec firm = AsOf { register, day }
  proved require are_families_of(families, register, day)
  claim every it: Parties { result.has(it) == firm.is_conflict(it.client, it.opponent) }

  opponents = current_parties(register, :opponent, day)
  prove every id: CompanyId { opponents.has(id) == firm.is_opponent(id) }
  var found = List<Parties>()
  clients = current_parties(register, :client, day)
  for at, client in clients {
    for i, opponent in opponents {
      invariant every it: Parties {
        found.has(it)
          == (families.are_family(it.client, it.opponent)
            and ((clients[..at].has(it.client) and opponents.has(it.opponent))
              or (it.client == client and opponents[..i].has(it.opponent))))
      }

      if families.tie(client, opponent) is some(tie) and tie.is_control() {
        found.push(Parties { client, opponent })
      }
    }
  }

  found
}

fn current_parties(register: Register, side: Side, day: Date) -> List<CompanyId> {
  claim every id: CompanyId { result.has(id) == register.is_current(id, side, day) }

  open = register.matters.values().filter(it => it.status(day, register.policy) == :open)
  listed = open.flat_map(it => it.companies_on(side))
  prove every id: CompanyId {
    listed.has(id) == open.any(it => it.companies_on(side).has(id))
  }

  prove every id: CompanyId { listed.has(id) == register.is_current(id, side, day) }
  Set.of(listed).keys()
}

// A party to one of the firm's matters is its own first candidate.
fn parties_to(finding: Finding) -> Parties? {
  :clash(it) = finding.issue else return none
  Parties {
    client: try it.client.candidates.first()?.company,
    opponent: try it.opponent.candidates.first()?.company,
  }
}

// Moves the deal, unless that raises something which wasn't `shown`. A tab may only hear of
// another's work, such as a new matter, as it saves.
pub fn confirm(
  edit register: Register,
  seen: Ledger,
  deal: RecordedDeal,
  new_day: Date,
  shown: [Finding],
) {
  claim if fails {
    identical(register, old register)
  } else {
    register.is_redated(old register, deal, new_day)
      and Change { before: old register, after: register }.is_listed_in(shown)
  }

  var after = copy register
  after.redate(seen, deal, new_day)
  unseen =
    raised(register, Directory(register), deal, new_day, after).filter(it => not shown.has(it))
  if unseen.any(it => it.is_conflict()) { fail Refusal.unseen_conflict }
  if not unseen.is_empty() { fail Refusal.unseen_gap }
  register = after
}
