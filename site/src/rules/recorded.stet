// Just the conflicts on one day, for work that looks at many days.
//
// Screening tries every guess, which is too slow to do for each day as a date is typed. No guess
// makes a conflict, so these are found from the recorded stakes alone.
import time { Date }
import ./directory { Directory }
import ./families { Families }
import ./findings { Clash, Finding }
import ./ledger { CompanyId }
import ./meaning { AsOf }
import ./paths
import ./register { Register }
import ./snapshot { Party, are_parties, parties_on }

// The two companies in a conflict.
pub data Conflict { client: CompanyId, opponent: CompanyId }

// A Snapshot without its guesses.
pub type Recorded {
  pub readonly register: read Register,
  directory: read Directory,
  pub readonly day: Date,
  pub readonly families: Families,
  pub readonly clients: List<Party>,
  pub readonly opponents: List<Party>,
}
  claim @register.families_on(@day) returns _ and identical(@families, @register.families_on(@day))
  claim are_parties(@clients, @register, @directory, @day, :client)
  claim are_parties(@opponents, @register, @directory, @day, :opponent)

pub spec fn Recorded.firm(self) -> AsOf { AsOf { register: @register, day: @day } }

pub fn Recorded.new(register: Register, directory: Directory, day: Date) -> Recorded {
  claim identical(result.register, register) and result.day == day

  Recorded {
    register,
    directory,
    day,
    families: register.families_on(day),
    clients: parties_on(register, directory, day, :client),
    opponents: parties_on(register, directory, day, :opponent),
  }
}

// They're in the order that screening has them.
pub fn Recorded.conflicts(self) -> List<Conflict> {
  claim every it: Conflict {
    result.has(it) == @firm().is_conflict(it.client, it.opponent)
  }

  clients = @clients.filter_map(it => if it.is_past { none } else { some(it.own_record().company) })
  opponents = @opponents.map(it => it.own_record().company)
  prove every id: CompanyId { clients.has(id) == @firm().is_current_client(id) }
  prove every id: CompanyId { opponents.has(id) == @firm().is_opponent(id) }

  var found = List<Conflict>()
  for at, client in clients {
    for i, opponent in opponents {
      invariant every it: Conflict {
        found.has(it)
          == (@families.are_family(it.client, it.opponent)
            and ((clients[..at].has(it.client) and opponents.has(it.opponent))
              or (it.client == client and opponents[..i].has(it.opponent))))
      }

      if @families.family_tie(client, opponent) is not none {
        found.push(Conflict { client, opponent })
      }
    }
  }

  found
}

// The finding that screening has for a conflict. Its path takes longer to find than the conflict
// did, so this is left until it's wanted.
pub fn Recorded.finding(self, conflict: Conflict) -> Finding {
  proved require @firm().is_conflict(conflict.client, conflict.opponent)
  claim result.day == @day and result.is_conflict()
  claim result.is_between(conflict.client, conflict.opponent)
  claim result.issue is :clash(it)
    and it.path.shows(@families, it.tie, conflict.client, conflict.opponent)

  (ours, theirs) = (conflict.client, conflict.opponent)
  client = party_for(@clients, ours)
  opponent = party_for(@opponents, theirs)
  prove client.is_from(@register, @directory, @day, :client) and not client.is_past
  prove opponent.is_from(@register, @directory, @day, :opponent)
  tie = @families.family_tie(ours, theirs) else panic("a conflict is within one family")
  clash = Clash {
    client,
    opponent,
    client_as: client.own_record(),
    opponent_as: opponent.own_record(),
    tie,
    path: paths.explain(@families, tie, ours, theirs),
  }

  Finding { day: @day, issue: :clash(clash) }
}

fn party_for(parties: [Party], company: CompanyId) -> read Party {
  claim parties.has(result) and result.company() == company

  parties.first_where(it => it.own_record().company == company) else panic("it's a party")
}
