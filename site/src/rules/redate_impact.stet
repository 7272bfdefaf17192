// The conflicts that moving a deal to another day would raise.
import time { Date }
import ./directory { Directory }
import ./findings { Finding }
import ./ledger { CompanyId, Holder, Ledger, Transfer, balance }
import ./matter { Side }
import ./meaning { AsOf }
import ./proofs/holdings { same_holdings_keep_conflicts }
import ./proofs/quiet_days { latest, quiet_days_add_nothing }
import ./register { RecordedDeal, Refusal, Register }
import ./screening { findings_on }

part proofs/redate_impact

data Parties { client: CompanyId, opponent: CompanyId }

// The register with the deal on its old day, and on its new one.
spec data Change { before: Register, after: Register }

spec fn Change.has_families(self, day: Date) -> Bool {
  AsOf { register: @before, day }.has_families() and AsOf { register: @after, day }.has_families()
}

// The two are in conflict on this day, and wouldn't be without the change.
spec fn Change.raises(self, parties: Parties, day: Date) -> Bool {
  opaque

  @has_families(day)
    and AsOf { register: @after, day }.is_conflict(parties.client, parties.opponent)
    and not AsOf { register: @before, day }.is_conflict(parties.client, parties.opponent)
}

// This is about every day, and not just those that are looked at.
spec fn Change.is_listed_in(self, listed: [Finding]) -> Bool {
  opaque

  every parties: Parties {
    every day: Date {
      if @raises(parties, day) {
        listed.any(it => @is_shown_by(it, parties) and it.day <= day)
      }
    }
  }
}

// Each is a new conflict, and no two are between the same parties.
spec fn Change.justifies(self, listed: [Finding]) -> Bool {
  (every it in listed {
    any parties: Parties { @is_shown_by(it, parties) }
  })
    and every j in 0..listed.size {
      every i in 0..j { parties_to(listed[i]) != parties_to(listed[j]) }
    }
}

// It's a conflict between the two, on a day when that's new.
spec fn Change.is_shown_by(self, finding: Finding, parties: Parties) -> Bool {
  opaque

  finding.is_conflict()
    and finding.is_between(parties.client, parties.opponent)
    and @raises(parties, finding.day)
}

// `after` has the deal on `new_day`. Each conflict has the first day on which it's new.
pub fn raised(
  before: Register,
  directory: Directory,
  deal: RecordedDeal,
  new_day: Date,
  after: Register,
) -> List<Finding> {
  spec change = Change { before, after }
  spec is_own = directory.is_from(before) and after.is_redated(before, deal, new_day)
  claim if is_own { change.is_listed_in(result) and change.justifies(result) }

  prove if is_own { directory.is_from(after) } by {
    directory.outlasts_redating(before, deal, new_day, after)
  }

  // Before the earlier of the two dates, and from the later one on, the stakes are the same.
  (start, end) = (min(deal.day, new_day), max(deal.day, new_day))
  days = before.days_from(start).filter(it => it < end)
  var found = Map<Parties, Finding>()
  for at, day in days {
    invariant if is_own {
      every earlier in days[..at] { change.is_found_in(found, earlier) }
    }

    invariant if is_own {
      every parties, it in found { change.is_shown_by(it, parties) and days[..at].has(it.day) }
    }

    prove every earlier in days[..at] { earlier <= day }
    add_raised_on(edit found, before, directory, after, day)
    prove if is_own { change.is_found_in(found, day) }
  }

  prove if is_own {
    change.is_listed_in(found.values()) and change.justifies(found.values())
  } by {
    each_is_listed_once(change, found)
    checked_days_are_enough(change, deal, new_day, days, found)
  }

  found.values()
}

fn add_raised_on(
  edit found: Map<Parties, Finding>,
  before: Register,
  directory: Directory,
  after: Register,
  day: Date,
) {
  spec change = Change { before, after }
  claim change.has_families(day)
  claim every parties, it in old found { found.get(parties) == it }
  claim every parties: Parties { found.has(parties) or not change.raises(parties, day) }
  claim if directory.is_from(after) {
    every parties, it in found {
      (old found).has(parties) or (it.day == day and change.is_shown_by(it, parties))
    }
  }

  known = Set.of(conflicts_on(before, day))
  fresh = conflicts_on(after, day).filter(it => not known.has(it) and not found.has(it))
  prove every it: Parties {
    fresh.has(it) == (change.raises(it, day) and not found.has(it))
  }

  if fresh.is_empty() { return }

  screened = findings_on(after, directory, day)
  for parties in fresh {
    finding = screened.first_where(it => parties_to(it) == parties)
      else panic("screening finds every conflict")
    prove if directory.is_from(after) {
      finding.day == day and change.is_shown_by(finding, parties)
    }

    found[parties] = finding
  }
}

// Screening tries every guess, which is too slow to do for each day as a date is typed. No guess
// makes a conflict, so this finds the pairs without them, and only their paths need screening.
fn conflicts_on(register: Register, day: Date) -> List<Parties> {
  spec firm = AsOf { register, day }
  claim firm.has_families()
  claim every it: Parties { result.has(it) == firm.is_conflict(it.client, it.opponent) }

  families = register.families_on(day)
  opponents = current_parties(register, :opponent, day)
  prove every id: CompanyId { opponents.has(id) == firm.is_opponent(id) }
  var found = List<Parties>()
  clients = current_parties(register, :client, day)
  for at, client in clients {
    for i, opponent in opponents {
      invariant every it: Parties {
        found.has(it)
          == (families.are_family(it.client, it.opponent)
            and ((clients[..at].has(it.client) and opponents.has(it.opponent))
              or (it.client == client and opponents[..i].has(it.opponent))))
      }

      if families.tie(client, opponent) is some(tie) and tie.is_control() {
        found.push(Parties { client, opponent })
      }
    }
  }

  found
}

fn current_parties(register: Register, side: Side, day: Date) -> List<CompanyId> {
  claim every id: CompanyId { result.has(id) == register.is_current(id, side, day) }

  open = register.matters.values().filter(it => it.status(day, register.policy) == :open)
  listed = open.flat_map(it => it.companies_on(side))
  prove every id: CompanyId {
    listed.has(id) == open.any(it => it.companies_on(side).has(id))
  }

  prove every id: CompanyId { listed.has(id) == register.is_current(id, side, day) }
  Set.of(listed).keys()
}

// A party to one of the firm's matters is its own first candidate.
fn parties_to(finding: Finding) -> Parties? {
  :clash(it) = finding.issue else return none
  Parties {
    client: try it.client.candidates.first()?.company,
    opponent: try it.opponent.candidates.first()?.company,
  }
}

// Moves the deal, unless that raises a conflict which wasn't `shown`. A tab may only hear of
// another's work, such as a new matter, as it saves.
pub fn confirm(
  edit register: Register,
  seen: Ledger,
  deal: RecordedDeal,
  new_day: Date,
  shown: [Finding],
) {
  claim if fails {
    identical(register, old register)
  } else {
    register.is_redated(old register, deal, new_day)
      and Change { before: old register, after: register }.is_listed_in(shown)
  }

  var after = copy register
  after.redate(seen, deal, new_day)
  if raised(register, Directory(register), deal, new_day, after).any(it => not shown.has(it)) {
    fail Refusal.unseen_conflict
  }

  register = after
}
