// The firm's position on one day: who controls whom, and whom it acts for and against.
import time { Date }
import ./directory { Candidate, Directory }
import ./families { Families }
import ./guess { Guess, Guesses, TakenFor, fewer_guesses_join_less }
import ./guessed_ties { IfSame }
import ./ledger { CompanyId }
import ./links { Links }
import ./matter { MatterId, Side, counts }
import ./meaning { AsOf }
import ./register { Register }

// A party to a proposed matter has no `matters` yet. A past one is a client whose matters have all
// closed, within the firm's look-back.
pub data Party {
  name: Text,
  candidates: List<Candidate>,
  matters: List<MatterId> = [],
  is_past: Bool = false,
}

pub fn Party.is_company(self, company: CompanyId) -> Bool {
  @candidates.has(Candidate { company, likeness: :exact })
}

// A party to one of the firm's matters is its own first candidate.
pub fn Party.own_record(self) -> Candidate {
  claim @company() == result.company

  @candidates[0]
}

pub spec fn Party.company(self) -> CompanyId? { @candidates.first()?.company }

pub spec fn Party.is_surely(self, company: CompanyId) -> Bool {
  any it in @candidates { it.company == company and it.is_sure() }
}

// The record whose current name the party has, and the lookalike that it's taken for. Any other
// candidate is only taken for itself.
pub fn Party.taken_for(self, candidate: Candidate) -> TakenFor {
  own = if candidate.is_sure() {
    none
  } else {
    @candidates.first_where(it => it.likeness == :exact)
  }

  TakenFor { own: own?.company else candidate.company, record: candidate.company }
}

// It's a party by the register, and a past one exactly when none of its matters is open.
pub spec fn Party.is_from(
  self,
  register: Register,
  directory: Directory,
  day: Date,
  side: Side,
) -> Bool {
  opaque

  @company() is some(company)
    and register.is_party(company, side, day)
    and @is_past == not register.is_current(company, side, day)
    and register.is_name_of(company, @name)
    and directory.are_identities(@candidates, company)
}

// `families` are as recorded, and `supposed` has them under each guess in turn.
pub type Snapshot {
  pub readonly day: Date,
  pub readonly families: Families,
  pub readonly supposed: List<Families>,
  pub readonly marked: Links,
  pub readonly clients: List<Party>,
  pub readonly opponents: List<Party>,
}
  claim @families.guess is none and every it in @supposed { it.guess is not none }

// These families tie the records that two parties are taken for, and no marked pair is taken as
// one. That two are the same record needs no guess.
pub spec fn Snapshot.ties(self, families: Families, client: TakenFor, opponent: TakenFor) -> Bool {
  families.are_tied(client.record, opponent.record)
    and (families.guess is none or client.record != opponent.record)
    and Guesses { client, opponent, other: families.guess }.heed(@marked)
}

// There's a tie as things are recorded, or under one of the guesses.
pub spec fn Snapshot.may_be_tied(self, client: TakenFor, opponent: TakenFor) -> Bool {
  @ties(@families, client, opponent) or any it in @supposed { @ties(it, client, opponent) }
}

// No tie that a guess would make is missed, and none is made up.
pub spec fn Snapshot.has_ties_of(self, guesses: [Guess]) -> Bool {
  opaque

  every client: TakenFor {
    every opponent: TakenFor {
      @may_be_tied(client, opponent)
        == (@ties(@families, client, opponent) or any guess in guesses {
          IfSame { recorded: @families, guess }.ties(client.record, opponent.record)
            and Guesses { client, opponent, other: guess }.heed(@marked)
        })
    }
  }
}

// Nobody is left out, and nobody else is there.
pub spec fn are_parties(
  parties: [Party],
  register: Register,
  directory: Directory,
  day: Date,
  side: Side,
) -> Bool {
  opaque

  (every party in parties { party.is_from(register, directory, day, side) })
    and every company: CompanyId {
      if register.is_party(company, side, day) { parties.any(it => it.company() == company) }
    }
}

pub spec fn Snapshot.is_from(self, register: Register, directory: Directory, day: Date) -> Bool {
  @day == day
    and register.families_on(day) returns _
    and identical(@families, register.families_on(day))
    and identical(@marked, directory.marked)
    and @has_ties_of(directory.guesses)
    and are_parties(@clients, register, directory, day, :client)
    and are_parties(@opponents, register, directory, day, :opponent)
}

pub spec fn Snapshot.shows(self, firm: AsOf, directory: Directory) -> Bool {
  directory.is_from(firm.register) and @is_from(firm.register, directory, firm.day)
}

pub fn Snapshot.new(register: Register, directory: Directory, day: Date) -> Snapshot {
  claim result.is_from(register, directory, day)

  // So a guessed path has the recorded stakes too, and its guess is one of the directory's.
  claim every it in result.supposed {
    any guess in directory.guesses {
      IfSame { recorded: result.families, guess }.is_supposed_in(it)
    }
  }

  // A guess's families leave out the ties that are recorded, and no mark rules those out sooner.
  prove every guesses: Guesses {
    if guesses.heed(directory.marked) { Guesses { ..guesses, other: none }.heed(directory.marked) }
  } by {
    fewer_guesses_join_less(Guesses { ..guesses, other: none }, guesses)
  }

  families = register.families_on(day)
  Snapshot {
    day,
    supposed: directory.guesses.map(guess => families.supposing(guess)),
    families,
    marked: directory.marked,
    clients: parties_on(register, directory, day, :client),
    opponents: parties_on(register, directory, day, :opponent),
  }
}

pub fn parties_on(register: Register, directory: Directory, day: Date, side: Side) -> List<Party> {
  claim are_parties(result, register, directory, day, side)

  matters_of = matters_by_party(register, day, side)
  companies = matters_of.sources()
  prove every company: CompanyId {
    companies.has(company) == register.is_party(company, side, day)
  }

  var parties = List<Party>()
  for at, company in companies {
    invariant parties.size == at and every i in 0..at { parties[i].company() == companies[i] }
    invariant every party in parties { party.is_from(register, directory, day, side) }

    matters = matters_of.from(company)
    party = Party {
      name: register.name_of(company),
      candidates: directory.identities(company),
      matters,
      is_past: not any_is_open(register, matters, day),
    }

    prove every id: MatterId {
      matters.has(id) == is_party_in(register, id, company, side, day)
    }

    prove party.company() == company
    prove party.is_past == not register.is_current(company, side, day)
    prove party.is_from(register, directory, day, side)
    parties.push(party)
  }

  parties
}

fn any_is_open(register: Register, matters: [MatterId], day: Date) -> Bool {
  proved require every id in matters { register.matters.has(id) }
  claim result == any id in matters { register.matters[id].is_open_on(day) }

  matters.any(id => register.matters[id].status(day, register.policy) == :open)
}

spec fn is_party_in(
  register: Register,
  id: MatterId,
  company: CompanyId,
  side: Side,
  day: Date,
) -> Bool {
  register.matters.get(id) is some(matter)
    and matter.counts_on(day, register.policy, side)
    and matter.companies_on(side).has(company)
}

fn matters_by_party(register: Register, day: Date, side: Side) -> Links {
  claim every company: CompanyId {
    every id: MatterId {
      result.has(company, id) == is_party_in(register, id, company, side, day)
    }
  }

  var matters_of = Links()
  for id, matter in register.matters {
    invariant every company: CompanyId {
      every done: MatterId {
        matters_of.has(company, done)
          == (not _rest.has(done) and is_party_in(register, done, company, side, day))
      }
    }

    if counts(matter.status(day, register.policy), side) {
      matters_of.add(matter.companies_on(side), id)
    }
  }

  matters_of
}
