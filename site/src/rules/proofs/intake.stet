// Checking a snapshot's parties, on the eventful days, gives the register's answer for every day.
part of intake

spec fn is_answer(found: [Finding], register: Register, proposal: Proposal, days: [Date]) -> Bool {
  (every day in days { AsOf { register, day }.has_families() })
    and found.is_empty() == (every day in days { proposal.is_clear(AsOf { register, day }) })
    and has_conflict(found) == any day in days { proposal.is_conflict(AsOf { register, day }) }
}

proof fn checked_days_are_enough(
  register: Register,
  proposal: Proposal,
  days: [Date],
  start: Date,
) {
  require register.are_days_from(days, start)
  claim every day: Date {
    if day >= start and (every it in days { AsOf { register, day: it }.has_families() }) {
      any checked in days {
        is_no_worse(proposal, AsOf { register, day }, AsOf { register, day: checked })
      }
    }
  } by {
    // The latest day that was checked stands for this one.
    is_quiet_since_latest(register, days, start, day)
    quiet_day_is_no_worse(register, proposal, latest(days, start, day), day)
  }
}

spec fn is_no_worse(proposal: Proposal, later: AsOf, earlier: AsOf) -> Bool {
  (proposal.is_clear(later) or not proposal.is_clear(earlier))
    and (proposal.is_conflict(earlier) or not proposal.is_conflict(later))
}

proof fn quiet_day_is_no_worse(register: Register, proposal: Proposal, from: Date, to: Date) {
  spec earlier = AsOf { register, day: from }
  spec later = AsOf { register, day: to }

  require quiet_days.is_quiet(register, from, to) and earlier.has_families()

  claim is_no_worse(proposal, later, earlier)

  if later.has_families() { quiet_days_add_nothing(register, from, to) }
}

proof fn check_agrees(
  firm: AsOf,
  now: Snapshot,
  directory: Directory,
  proposal: Proposal,
  clients: [Party],
  opponents: [Party],
) {
  require now.shows(firm, directory)
  require are_named(clients, firm.register, proposal.clients)
  require are_named(opponents, firm.register, proposal.opponents)
  claim is_clear_in(now, clients, opponents) == proposal.is_clear(firm)
  claim has_conflict_in(now, clients, opponents) == proposal.is_conflict(firm)

  named_parties_agree(firm, clients, proposal.clients)
  named_parties_agree(firm, opponents, proposal.opponents)
  own_parties_agree(firm, directory, now.clients, :client)
  own_parties_agree(firm, directory, now.opponents, :opponent)
  tracing_agrees(firm, now, directory, clients)
  tracing_agrees(firm, now, directory, opponents)
  sides_agree(firm, now, directory, clients, opponents)
  sides_agree(firm, now, directory, clients, now.opponents)
  sides_agree(firm, now, directory, now.clients, opponents)
}

spec fn includes(side: [Party], company: CompanyId) -> Bool {
  opaque

  any party in side { party.is_surely(company) }
}

spec fn includes_current(side: [Party], company: CompanyId) -> Bool {
  opaque

  any party in side { party.is_surely(company) and not party.is_past }
}

// The party is surely some company, and its other candidates are just that company's namesakes.
spec fn is_resolved(firm: AsOf, party: Party) -> Bool {
  opaque

  (any company: CompanyId { party.is_surely(company) })
    and (every it in party.candidates { may_take(firm, party, party.taken_for(it)) })
    and every taken: TakenFor {
      if may_take(firm, party, taken) {
        party.candidates.any(it => party.taken_for(it).is_within(taken))
      }
    }
}

spec fn may_take(firm: AsOf, party: Party, taken: TakenFor) -> Bool {
  party.is_surely(taken.own) and firm.may_be(taken.own, taken.record)
}

spec fn are_resolved(firm: AsOf, side: [Party]) -> Bool {
  opaque

  every party in side { is_resolved(firm, party) }
}

proof fn named_parties_agree(firm: AsOf, side: [Party], typed: [Text]) {
  require are_named(side, firm.register, typed)
  claim every company: CompanyId {
    includes(side, company) == mentions(firm.register, typed, company)
      and includes_current(side, company) == includes(side, company)
  }

  claim (every it in side { is_identified(it) }) == are_certain(firm.register, typed)
  claim if are_certain(firm.register, typed) { are_resolved(firm, side) }

  prove every at in 0..side.size {
    every name: Name {
      if name.is_written(typed[at]) { answers_to(firm, side[at], name) }
    }
  } by {
    party_answers(firm, side[at], name)
  }
}

spec fn answers_to(firm: AsOf, party: Party, name: Name) -> Bool {
  is_identified(party) == is_certain(firm.register, name)
    and (is_resolved(firm, party) or not is_identified(party))
    and every id: CompanyId {
      party.is_surely(id) == firm.register.is_or_was_named(id, name)
    }
}

proof fn party_answers(firm: AsOf, party: Party, name: Name) {
  require are_candidates(party.candidates, firm.register, name)
  claim answers_to(firm, party, name)

  prove every id: CompanyId {
    party.is_surely(id) == firm.register.is_or_was_named(id, name)
  }
}

proof fn own_parties_agree(firm: AsOf, directory: Directory, own: [Party], side: Side) {
  require directory.is_from(firm.register)
  require are_parties(own, firm.register, directory, firm.day, side)
  claim every company: CompanyId {
    includes(own, company) == firm.register.is_party(company, side, firm.day)
      and includes_current(own, company) == firm.register.is_current(company, side, firm.day)
  }

  claim are_resolved(firm, own)

  prove every party in own { is_resolved(firm, party) } by {
    own_party_is_resolved(firm, directory, party, party.candidates[0].company)
  }
}

proof fn own_party_is_resolved(firm: AsOf, directory: Directory, party: Party, company: CompanyId) {
  require directory.is_from(firm.register) and directory.are_identities(party.candidates, company)
  claim is_resolved(firm, party)

  prove party.is_surely(company)
}

proof fn tracing_agrees(firm: AsOf, now: Snapshot, directory: Directory, side: [Party]) {
  require now.shows(firm, directory)
  claim (every it in side { is_traced(now.families.chart, it) }) == every company: CompanyId {
    if includes(side, company) { firm.is_traced(company) }
  }
}

proof fn sides_agree(
  firm: AsOf,
  now: Snapshot,
  directory: Directory,
  clients: [Party],
  opponents: [Party],
) {
  require now.shows(firm, directory)
  claim any_conflict(now, clients, opponents) == are_sides_in_conflict(firm, clients, opponents)
  claim if are_resolved(firm, clients) and are_resolved(firm, opponents) {
    are_clear(now, clients, opponents) == are_sides_apart(firm, clients, opponents)
  }

  prove every client in clients {
    every opponent in opponents {
      if is_resolved(firm, client) and is_resolved(firm, opponent) {
        is_clear_pair(now, client, opponent) == are_surely_apart(firm, client, opponent)
      }
    }
  } by {
    resolved_pairs_agree(firm, now, directory, client, opponent)
  }

  sides_are_apart_by_pairs(firm, clients, opponents)
  conflicts_agree(firm, now, clients, opponents)
}

spec fn are_sides_in_conflict(firm: AsOf, clients: [Party], opponents: [Party]) -> Bool {
  opaque

  any a: CompanyId {
    any b: CompanyId {
      includes_current(clients, a) and includes(opponents, b) and firm.are_family(a, b)
    }
  }
}

proof fn conflicts_agree(firm: AsOf, now: Snapshot, clients: [Party], opponents: [Party]) {
  require every a: CompanyId {
    every b: CompanyId { now.families.are_family(a, b) == firm.are_family(a, b) }
  }

  claim any_conflict(now, clients, opponents) == are_sides_in_conflict(firm, clients, opponents)

  prove every party in clients {
    every it in party.candidates {
      if it.is_sure() and not party.is_past { includes_current(clients, it.company) }
    }
  }

  prove every party in opponents {
    every it in party.candidates {
      if it.is_sure() { includes(opponents, it.company) }
    }
  }
}

spec fn are_sides_apart(firm: AsOf, clients: [Party], opponents: [Party]) -> Bool {
  opaque

  every a: CompanyId {
    every b: CompanyId {
      if includes(clients, a) and includes(opponents, b) { firm.are_surely_apart(a, b) }
    }
  }
}

proof fn sides_are_apart_by_pairs(firm: AsOf, clients: [Party], opponents: [Party]) {
  claim are_sides_apart(firm, clients, opponents) == every client in clients {
    every opponent in opponents { are_surely_apart(firm, client, opponent) }
  }
}

spec fn are_surely_apart(firm: AsOf, client: Party, opponent: Party) -> Bool {
  opaque

  every a: CompanyId {
    every b: CompanyId {
      if client.is_surely(a) and opponent.is_surely(b) { firm.are_surely_apart(a, b) }
    }
  }
}

proof fn resolved_pairs_agree(
  firm: AsOf,
  now: Snapshot,
  directory: Directory,
  client: Party,
  opponent: Party,
) {
  require now.shows(firm, directory) and is_resolved(firm, client) and is_resolved(firm, opponent)
  claim is_clear_pair(now, client, opponent) == are_surely_apart(firm, client, opponent)

  prove every a: TakenFor {
    every b: TakenFor { now.may_be_tied(a, b) == firm.has_tie(a, b) }
  } by {
    ties_agree(firm, now, directory, a, b)
  }

  prove every a: CompanyId { now.families.chart.is_traced(a) == firm.is_traced(a) }

  if are_surely_apart(firm, client, opponent) {
    prove every ours in client.candidates {
      every theirs in opponent.candidates {
        not firm.has_tie(client.taken_for(ours), opponent.taken_for(theirs))
      }
    } by {
      (mine, yours) = (client.taken_for(ours), opponent.taken_for(theirs))
      prove not firm.may_be_tied(mine.own, yours.own)
    }

    prove stay_apart(now, client, opponent)
    both_are_traced(firm, now, client, opponent)
  }

  if stay_apart(now, client, opponent) {
    prove every ours: TakenFor {
      every theirs: TakenFor {
        if may_take(firm, client, ours) and may_take(firm, opponent, theirs) {
          not firm.has_tie(ours, theirs)
        }
      }
    } by {
      no_guess_ties(firm, client, opponent, ours, theirs)
    }
  }
}

proof fn no_guess_ties(
  firm: AsOf,
  client: Party,
  opponent: Party,
  ours: TakenFor,
  theirs: TakenFor,
) {
  require is_resolved(firm, client) and may_take(firm, client, ours)
  require is_resolved(firm, opponent) and may_take(firm, opponent, theirs)
  require every a in client.candidates {
    every b in opponent.candidates { not firm.has_tie(client.taken_for(a), opponent.taken_for(b)) }
  }

  claim not firm.has_tie(ours, theirs)

  a = client.candidates.first_where(it => client.taken_for(it).is_within(ours)) else return
  b = opponent.candidates.first_where(it => opponent.taken_for(it).is_within(theirs)) else return
  prove every other: Guess? {
    if firm.register.allows(Guesses { client: ours, opponent: theirs, other }) {
      firm.register.allows(Guesses {
        client: client.taken_for(a),
        opponent: opponent.taken_for(b),
        other,
      })
    }
  } by {
    fewer_guesses_join_less(
      Guesses { client: client.taken_for(a), opponent: opponent.taken_for(b), other },
      Guesses { client: ours, opponent: theirs, other },
    )
  }
}

proof fn both_are_traced(firm: AsOf, now: Snapshot, client: Party, opponent: Party) {
  require every a: CompanyId { now.families.chart.is_traced(a) == firm.is_traced(a) }
  require are_surely_apart(firm, client, opponent)
  require any a: CompanyId { client.is_surely(a) }
  require any b: CompanyId { opponent.is_surely(b) }
  claim is_traced(now.families.chart, client) and is_traced(now.families.chart, opponent)

  prove every it in client.candidates { client.is_surely(it.company) or not it.is_sure() }
  prove every it in opponent.candidates { opponent.is_surely(it.company) or not it.is_sure() }
}
