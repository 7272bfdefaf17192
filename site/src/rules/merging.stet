// Making one record of two.
part of register

pub data Merge { kept: CompanyId, other: CompanyId }

// The record that stands for a company afterward.
pub fn Merge.survivor(self, id: CompanyId) -> CompanyId {
  if id == @other { @kept } else { id }
}

// They're two records, and none of README.md's reasons for refusing a merge applies.
pub spec fn Register.may_merge(self, merge: Merge) -> Bool {
  opaque

  Merge { kept, other } = merge
  if kept == other or not @companies.has(kept) or not @companies.has(other) { return false }
  (ours, theirs) = (@companies[kept].ledger, @companies[other].ledger)
  not @are_marked(kept, other)
    and not ours.transfers.any(it => it.buyer == :company(other))
    and not theirs.transfers.any(it => it.buyer == :company(kept))
    and (every _, matter in @matters {
      not (matter.clients.has(kept) and matter.opponents.has(other))
        and not (matter.clients.has(other) and matter.opponents.has(kept))
    })
    and every holder: CompanyId {
      every day: Date { not theirs.exceeds(ours, holder, day) }
    }
}

// The kept record has the other's stakes and matters as well as its own, and nobody else's change.
pub spec fn Register.is_merged(self, before: Register, merge: Merge) -> Bool {
  opaque

  @policy == before.policy
    and not @companies.has(merge.other)
    and (every id, was in before.companies {
      id == merge.other
        or (@companies.get(id) is some(now)
          and now.ledger.pools(was.ledger, merge.kept, merge.other))
    })
    and every id, was in before.matters {
      @matters.get(id) is some(now) and merge.carries(was, now)
    }
}

pub spec fn Merge.carries(self, was: Matter, now: Matter) -> Bool {
  now == Matter { ..was, clients: now.clients, opponents: now.opponents }
    and @replaces(was.clients, now.clients)
    and @replaces(was.opponents, now.opponents)
}

spec fn Merge.replaces(self, was: [CompanyId], now: [CompanyId]) -> Bool {
  (every id in was { now.has(@survivor(id)) })
    and every id in now { was.any(it => @survivor(it) == id) }
}

// `seen` is the register as the form found it. A decision that names the other record lapses by
// itself, since no finding will have that id again.
pub fn Register.merge(edit self, seen: Register, merge: Merge, today: Date) {
  claim if fails { identical(self, old self) }

  // proofs/settling shows from these that no conflict is lost.
  claim if succeeds { (old self).may_merge(merge) and @is_merged(old self, merge) }

  // Nobody merges a record that they haven't seen.
  claim if succeeds {
    (old @companies).get(merge.kept) == seen.companies.get(merge.kept)
      and (old @companies).get(merge.other) == seen.companies.get(merge.other)
  }

  @confirm_records(seen, [merge.kept, merge.other])
  @confirm_mergeable(merge)

  var companies = merge.pooled(@companies)
  companies[merge.kept].former_names =
    @companies[merge.kept].former_names_with(@companies[merge.other], today)

  var matters = Map<MatterId, Matter>()
  for id, matter in @matters { matters[id] = merge.applied_to(matter) }

  @companies = companies
  @matters = matters
  @marks.retain((pair, _) => not pair.has(merge.other))
}

fn Register.confirm_mergeable(self, merge: Merge) {
  proved require @companies.has(merge.kept) and @companies.has(merge.other)
  claim succeeds == @may_merge(merge)

  Merge { kept, other } = merge
  if kept == other { fail Refusal.same_record }
  if @is_marked(Pair(kept, other)) { fail Refusal.marked_different }
  (ours, theirs) = (@companies[kept].ledger, @companies[other].ledger)
  if ours.transfers.any(it => it.buyer == :company(other)) { fail Refusal.holds_other(other, kept) }
  if theirs.transfers.any(it => it.buyer == :company(kept)) {
    fail Refusal.holds_other(kept, other)
  }

  for id, matter in @matters {
    if matter.opposes(kept, other) or matter.opposes(other, kept) { fail Refusal.opposed(id) }
  }

  // The deals in the other's shares go, and with them would go any control that rests on them.
  if theirs.first_excess(ours) is some((holder, day)) {
    fail Refusal.stake_lost(merge, holder, day)
  }
}

fn Merge.pooled(self, before: Map<CompanyId, Company>) -> Map<CompanyId, Company> {
  proved require @kept != @other
  claim every id: CompanyId { result.has(id) == (before.has(id) and id != @other) }
  claim every id, now in result {
    now.name == before[id].name and now.ledger.pools(before[id].ledger, @kept, @other)
  }

  var companies = Map<CompanyId, Company>()
  for id, company in before {
    if id == @other { continue }
    companies[id] = Company { ..company, ledger: company.ledger.pooled(@kept, @other) }
  }

  companies
}

fn Company.former_names_with(self, other: Company, today: Date) -> List<FormerName> {
  gained = other.former_names + [FormerName { name: other.name, until: today }]
  (@former_names + gained.filter(it => not @former_names.has(it))).sorted_by(it => it.until)
}

fn Merge.applied_to(self, matter: Matter) -> Matter {
  claim @carries(matter, result)

  Matter { ..matter, clients: @survivors(matter.clients), opponents: @survivors(matter.opponents) }
}

fn Merge.survivors(self, parties: [CompanyId]) -> List<CompanyId> {
  claim @replaces(parties, result)

  Set.of(parties.map(id => @survivor(id))).keys()
}
