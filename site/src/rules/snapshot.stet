// The firm's position on one day: who controls whom, and whom it acts for and against.
import time { Date }
import ./directory { Candidate, Directory }
import ./families { Families }
import ./ledger { CompanyId }
import ./links { Links }
import ./matter { MatterId, Side, counts }
import ./register { Register }

// A party to a proposed matter has no `matters` yet. A past one is a client whose matters have all
// closed, within the firm's look-back.
pub data Party {
  name: Text,
  candidates: List<Candidate>,
  matters: List<MatterId> = [],
  is_past: Bool = false,
}

pub fn Party.is_company(self, company: CompanyId) -> Bool {
  @candidates.has(Candidate { company, likeness: :exact })
}

// `families` are as recorded, and `supposed` has them under each guess in turn.
pub data Snapshot { day: Date, families: Families, supposed: List<Frozen<Families>>, clients: List<Party>, opponents: List<Party> }

pub fn Snapshot.new(register: Register, directory: Directory, day: Date) -> Snapshot {
  families = Families(register.chart_on(day), register.policy)
  Snapshot {
    day,
    supposed: directory.guesses.map(guess => Frozen.of(families.supposing(guess))),
    families,
    clients: parties_on(register, directory, day, :client),
    opponents: parties_on(register, directory, day, :opponent),
  }
}

fn parties_on(register: Register, directory: Directory, day: Date, side: Side) -> List<Party> {
  // Nobody is left out.
  claim every _, matter in register.matters {
    not counts(matter.status(day, register.policy), side)
      or every company in matter.companies_on(side) { result.any(it => it.is_company(company)) }
  }

  matters_of = matters_by_party(register, day, side)
  var parties = List<Party>()
  for company in matters_of.sources() {
    matters = matters_of.from(company)
    parties.push(Party {
      name: register.name_of(company),
      candidates: directory.identities(company),
      matters,
      is_past: matters.all(id => register.matters[id].status(day, register.policy) != :open),
    })
  }

  parties
}

fn matters_by_party(register: Register, day: Date, side: Side) -> Links {
  claim every id, matter in register.matters {
    not counts(matter.status(day, register.policy), side)
      or every company in matter.companies_on(side) { result.has(company, id) }
  }

  var matters_of = Links()
  for id, matter in register.matters {
    if counts(matter.status(day, register.policy), side) {
      matters_of.add(matter.companies_on(side), id)
    }
  }

  matters_of
}
