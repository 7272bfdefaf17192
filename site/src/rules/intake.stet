// The conflict check for a matter that the firm has been asked to take on.
import time { Date }
import ./directory { Directory, are_candidates }
import ./findings { Finding, Issue, add_new, has_conflict }
import ./guess { Guess, Guesses, TakenFor, fewer_guesses_join_less }
import ./ledger { CompanyId }
import ./matter { Side }
import ./meaning { AsOf }
import ./names { Name }
import ./proofs/quiet_days { is_quiet_since_latest, latest, quiet_days_add_nothing }
import ./proofs/snapshot_lemmas { candidates_agree, ties_agree }
import ./register { Register }
import ./screening { any_conflict, clashes, gaps, is_traced, stay_apart }
import ./snapshot { Party, Snapshot, are_parties }

part proofs/intake

// The names are as someone typed them.
pub data Proposal { clients: List<Text>, opponents: List<Text> }

// One of these names is the company's current one, or a former one.
spec fn mentions(register: Register, typed: [Text], company: CompanyId) -> Bool {
  opaque

  any text in typed {
    any name: Name {
      name.is_written(text) and register.is_or_was_named(company, name)
    }
  }
}

// It's a company's current name, and there's no other company that it may mean.
spec fn is_certain(register: Register, name: Name) -> Bool {
  opaque

  (any id: CompanyId { register.is_named(id, name) }) and every id: CompanyId {
    if register.may_be_named(id, name) { register.is_named(id, name) }
  }
}

spec fn are_certain(register: Register, typed: [Text]) -> Bool {
  opaque

  every text in typed {
    any name: Name { name.is_written(text) and is_certain(register, name) }
  }
}

// The matter would put the two on opposite sides. One of them may be there already.
spec fn Proposal.sets(self, firm: AsOf, client: CompanyId, opponent: CompanyId) -> Bool {
  is_new_client = mentions(firm.register, @clients, client)
  is_new_opponent = mentions(firm.register, @opponents, opponent)
  (is_new_client or is_new_opponent)
    and (is_new_client or firm.is_client(client))
    and (is_new_opponent or firm.is_opponent(opponent))
}

spec fn Proposal.is_clear(self, firm: AsOf) -> Bool {
  opaque

  are_known(firm, @clients) and are_known(firm, @opponents) and every client: CompanyId {
    every opponent: CompanyId {
      if @sets(firm, client, opponent) { firm.are_surely_apart(client, opponent) }
    }
  }
}

spec fn are_known(firm: AsOf, typed: [Text]) -> Bool {
  are_certain(firm.register, typed) and every company: CompanyId {
    if mentions(firm.register, typed, company) { firm.is_traced(company) }
  }
}

spec fn Proposal.is_conflict(self, firm: AsOf) -> Bool {
  opaque

  any client: CompanyId {
    any opponent: CompanyId {
      @sets(firm, client, opponent)
        and (mentions(firm.register, @clients, client) or firm.is_current_client(client))
        and firm.are_family(client, opponent)
    }
  }
}

// A matter lasts, so this also looks at each later day on which a recorded deal or matter changes
// things. Each finding has the first day that it applies.
pub fn check_matter(
  register: Register,
  directory: Directory,
  proposal: Proposal,
  start: Date,
) -> List<Finding> {
  // These are about every day from the start, and not just those that are looked at.
  claim if directory.is_from(register) {
    result.is_empty() == every day: Date {
      if day >= start { proposal.is_clear(AsOf { register, day }) }
    }
  }

  claim if directory.is_from(register) {
    has_conflict(result) == any day: Date {
      day >= start and proposal.is_conflict(AsOf { register, day })
    }
  }

  days = register.days_from(start)
  found = check_days(register, directory, proposal, days)
  proof checked_days_are_enough(register, proposal, days, start)
  found.sorted_by(it => not it.is_conflict())
}

fn check_days(
  register: Register,
  directory: Directory,
  proposal: Proposal,
  days: [Date],
) -> List<Finding> {
  claim if directory.is_from(register) { is_answer(result, register, proposal, days) }

  clients = parties(directory, proposal.clients)
  opponents = parties(directory, proposal.opponents)
  var found = List<Finding>()
  for at, day in days {
    invariant if directory.is_from(register) { is_answer(found, register, proposal, days[..at]) }

    now = Snapshot(register, directory, day)
    more = check_on(now, clients, opponents).map(issue => Finding { day, issue })
    spec firm = AsOf { register, day }
    prove if directory.is_from(register) {
      more.is_empty() == proposal.is_clear(firm)
        and has_conflict(more) == proposal.is_conflict(firm)
    } by {
      check_agrees(firm, now, directory, proposal, clients, opponents)
    }

    add_new(edit found, more)
  }

  found
}

fn parties(directory: Directory, typed: [Text]) -> List<Party> {
  claim every register: Register {
    if directory.is_from(register) { are_named(result, register, typed) }
  }

  typed.map(text => party_named(directory, text))
}

fn party_named(directory: Directory, text: Str) -> Party {
  claim every register: Register {
    if directory.is_from(register) { is_named(result, register, text) }
  }

  Party { name: names.tidy(text), candidates: directory.look_up(Name(text)) }
}

// There's a party for each name.
spec fn are_named(named: [Party], register: Register, typed: [Text]) -> Bool {
  opaque

  named.size == typed.size and every at, party in named { is_named(party, register, typed[at]) }
}

spec fn is_named(party: Party, register: Register, text: Str) -> Bool {
  opaque

  not party.is_past and any name: Name {
    name.is_written(text) and are_candidates(party.candidates, register, name)
  }
}

// The name is a company's current one, and there's no other company that it might mean.
spec fn is_identified(party: Party) -> Bool {
  not party.candidates.is_empty() and every it in party.candidates { it.likeness == :exact }
}

// Untraced shares above either party might belong to the other, so both have to be traced.
spec fn is_clear_pair(now: Snapshot, client: Party, opponent: Party) -> Bool {
  opaque

  stay_apart(now, client, opponent)
    and is_traced(now.families.chart, client)
    and is_traced(now.families.chart, opponent)
}

spec fn are_clear(now: Snapshot, clients: [Party], opponents: [Party]) -> Bool {
  every client in clients {
    every opponent in opponents { is_clear_pair(now, client, opponent) }
  }
}

spec fn is_clear_in(now: Snapshot, clients: [Party], opponents: [Party]) -> Bool {
  opaque

  (every it in clients { is_identified(it) and is_traced(now.families.chart, it) })
    and (every it in opponents { is_identified(it) and is_traced(now.families.chart, it) })
    and are_clear(now, clients, opponents)
    and are_clear(now, clients, now.opponents)
    and are_clear(now, now.clients, opponents)
}

spec fn has_conflict_in(now: Snapshot, clients: [Party], opponents: [Party]) -> Bool {
  opaque

  any_conflict(now, clients, opponents)
    or any_conflict(now, clients, now.opponents)
    or any_conflict(now, now.clients, opponents)
}

fn check_on(now: Snapshot, clients: [Party], opponents: [Party]) -> List<Issue> {
  claim result.is_empty() == is_clear_in(now, clients, opponents)
  claim result.any(it => it.is_conflict()) == has_conflict_in(now, clients, opponents)

  clashes(now, clients, opponents)
    + clashes(now, clients, now.opponents)
    + clashes(now, now.clients, opponents)
    + doubts(now, clients, opponents)
}

fn doubts(now: Snapshot, clients: [Party], opponents: [Party]) -> List<Issue> {
  claim every issue in result { not issue.is_conflict() }
  claim result.is_empty()
    == ((every it in clients { is_identified(it) and is_traced(now.families.chart, it) })
      and (every it in opponents { is_identified(it) and is_traced(now.families.chart, it) })
      and (clients.is_empty() or every it in now.opponents { is_traced(now.families.chart, it) })
      and (opponents.is_empty() or every it in now.clients { is_traced(now.families.chart, it) }))

  chart = now.families.chart
  var issues = name_doubts(clients) + name_doubts(opponents)
  issues += gaps(chart, clients) + gaps(chart, opponents)
  if not clients.is_empty() { issues += gaps(chart, now.opponents) }
  if not opponents.is_empty() { issues += gaps(chart, now.clients) }
  issues
}

fn name_doubts(named: [Party]) -> List<Issue> {
  claim result.is_empty() == every party in named { is_identified(party) }
  claim every issue in result { not issue.is_conflict() }

  var issues = List<Issue>()
  for party in named {
    if party.candidates.is_empty() { issues.push(:unlisted(party.name)) }
    doubtful = party.candidates.filter(it => it.likeness != :exact)
    if not doubtful.is_empty() { issues.push(:doubtful_name(party.name, doubtful)) }
  }

  issues
}
