// The firm's position on one day: who controls whom, and whom it acts for and against.
import time { Date }
import ./directory { Candidate, Directory }
import ./families { Families }
import ./ledger { CompanyId }
import ./matter { MatterId, Side, counts }
import ./register { Register }

// A party to a proposed matter has no `matters` yet. A past one is a client whose matters have all
// closed, within the firm's look-back.
pub data Party {
  name: Text,
  candidates: List<Candidate>,
  matters: List<MatterId> = [],
  is_past: Bool = false,
}

pub fn Party.is_company(self, company: CompanyId) -> Bool {
  @candidates.has(Candidate { company, likeness: :exact })
}

pub data Snapshot { day: Date, families: Families, clients: List<Party>, opponents: List<Party> }

pub fn Snapshot.new(register: Register, directory: Directory, day: Date) -> Snapshot {
  Snapshot {
    day,
    families: Families(register.chart_on(day), register.policy),
    clients: parties_on(register, directory, day, :client),
    opponents: parties_on(register, directory, day, :opponent),
  }
}

fn parties_on(register: Register, directory: Directory, day: Date, side: Side) -> List<Party> {
  var matters_of = Map<CompanyId, List<MatterId>>()
  for id, matter in register.matters {
    if not counts(matter.status(day, register.policy), side) { continue }
    for company in matter.companies_on(side) { matters_of.get_or_insert(company, []).push(id) }
  }

  matters_of.map((company, matters) => Party {
    name: register.name_of(company),
    candidates: directory.identities(company),
    matters,
    is_past: matters.all(id => register.matters[id].status(day, register.policy) != :open),
  })
}
