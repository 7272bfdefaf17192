// The list of similar records, and the pairs on it that a finding rests on.
import text_search
import ./directory { Directory }
import ./findings { Clash, Finding }
import ./guess { TakenFor }
import ./mark { Mark, Pair }
import ./paths { OwnershipPath, Step }
import ./register { Register }
import ./snapshot { Party }

// An unsettled pair may have a mark from before one of its records got another name.
pub data ListedPair { pair: Pair, is_settled: Bool, mark: Mark? }

// The unsettled pairs come first. A marked one is listed even if its names are no longer similar,
// since its mark may have to be withdrawn.
pub fn listed(register: Register, directory: Directory) -> List<ListedPair> {
  unsettled = directory.guesses.map(it => it.pair())
  in_order(register, unsettled, false) + in_order(register, register.marked_pairs(), true)
}

fn in_order(register: Register, pairs: [Pair], is_settled: Bool) -> List<ListedPair> {
  folded = Map.of(register.companies.keys(), id => (id, text_search.fold(register.name_of(id))))
  pairs
    .sorted_by(pair => (folded[pair.first][..], folded[pair.second][..]))
    .map(pair => ListedPair { pair, is_settled, mark: register.marks.get(pair) })
}

// The unsettled pairs that a finding rests on.
pub fn behind(register: Register, finding: Finding) -> List<Pair> {
  found: List<Pair> = match finding.issue {
    :clash(it) => pairs_on(it, it.path) + pairs_on(it, it.closer else it.path)
    :doubtful_name(typed, candidates) => {
      own = register.find(typed) else return []
      candidates.filter_map(it => TakenFor { own, record: it.company }.pair())
    }
    :gap(_) | :unlisted(_) => []
  }

  Set.of(found).keys().filter(it => not register.is_marked(it))
}

fn pairs_on(clash: Clash, path: OwnershipPath) -> List<Pair> {
  client = taken_at_end(clash.client, path, path.first)
  opponent = taken_at_end(clash.opponent, path, path.second)
  [client.pair(), opponent.pair(), path.guess?.pair()].filter_map(it => it)
}

// A leg may end at a lookalike of its party.
fn taken_at_end(party: Party, path: OwnershipPath, leg: [Step]) -> TakenFor {
  end = leg.last()?.company else path.head
  party.taken_for(
    party.candidates.first_where(it => it.company == end) else panic("a leg ends at a candidate")
  )
}
