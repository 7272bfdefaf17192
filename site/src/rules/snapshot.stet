// The firm's position on one day: who controls whom, and whom it acts for and against.
import time { Date }
import ./directory { Candidate, Directory }
import ./families { Families }
import ./guessed_ties { IfSame }
import ./ledger { CompanyId }
import ./links { Links }
import ./matter { MatterId, Side, counts }
import ./register { Register }

// A party to a proposed matter has no `matters` yet. A past one is a client whose matters have all
// closed, within the firm's look-back.
pub data Party {
  name: Text,
  candidates: List<Candidate>,
  matters: List<MatterId> = [],
  is_past: Bool = false,
}

pub fn Party.is_company(self, company: CompanyId) -> Bool {
  @candidates.has(Candidate { company, likeness: :exact })
}

// `families` are as recorded, and `supposed` has them under each guess in turn.
pub type Snapshot {
  pub readonly day: Date,
  pub readonly families: Families,
  pub readonly supposed: List<Families>,
  pub readonly clients: List<Party>,
  pub readonly opponents: List<Party>,
}
  claim @families.guess is none and every it in @supposed { it.guess is not none }

// There's a tie as things are recorded, or under one of the guesses.
pub spec fn Snapshot.may_be_tied(self, a: CompanyId, b: CompanyId) -> Bool {
  @families.are_tied(a, b) or any it in @supposed { it.are_tied(a, b) }
}

pub fn Snapshot.new(register: Register, directory: Directory, day: Date) -> Snapshot {
  // No tie that a guess would make is missed.
  claim every guess in directory.guesses {
    every a: CompanyId {
      every b: CompanyId {
        result.may_be_tied(a, b) or not IfSame { recorded: result.families, guess }.ties(a, b)
      }
    }
  }

  // Names play no part in the recorded stakes, and so none in the control that follows from them.
  claim identical(result.families.chart.value, register.chart_on(day))
    and result.families.policy == register.policy

  families = Families(register.chart_on(day), register.policy)
  Snapshot {
    day,
    supposed: directory.guesses.map(guess => families.supposing(guess)),
    families,
    clients: parties_on(register, directory, day, :client),
    opponents: parties_on(register, directory, day, :opponent),
  }
}

fn parties_on(register: Register, directory: Directory, day: Date, side: Side) -> List<Party> {
  // Nobody is left out.
  claim every _, matter in register.matters {
    not counts(matter.status(day, register.policy), side)
      or every company in matter.companies_on(side) { result.any(it => it.is_company(company)) }
  }

  matters_of = matters_by_party(register, day, side)
  var parties = List<Party>()
  for company in matters_of.sources() {
    matters = matters_of.from(company)
    parties.push(Party {
      name: register.name_of(company),
      candidates: directory.identities(company),
      matters,
      is_past: matters.all(id => register.matters[id].status(day, register.policy) != :open),
    })
  }

  parties
}

fn matters_by_party(register: Register, day: Date, side: Side) -> Links {
  claim every id, matter in register.matters {
    not counts(matter.status(day, register.policy), side)
      or every company in matter.companies_on(side) { result.has(company, id) }
  }

  var matters_of = Links()
  for id, matter in register.matters {
    if counts(matter.status(day, register.policy), side) {
      matters_of.add(matter.companies_on(side), id)
    }
  }

  matters_of
}
