// The list of similar records.
import text_search
import ./directory { Directory }
import ./mark { Mark, Pair }
import ./register { Register }

// An unsettled pair may have a mark from before one of its records got another name.
pub data ListedPair { pair: Pair, is_settled: Bool, mark: Mark? }

// The unsettled pairs come first. A marked one is listed even if its names are no longer similar,
// since its mark may have to be withdrawn.
pub fn listed(register: Register, directory: Directory) -> List<ListedPair> {
  unsettled = directory.guesses.map(it => Pair(it.first, it.second))
  in_order(register, unsettled, false) + in_order(register, register.marked_pairs(), true)
}

fn in_order(register: Register, pairs: [Pair], is_settled: Bool) -> List<ListedPair> {
  folded = Map.of(register.companies.keys(), id => (id, text_search.fold(register.name_of(id))))
  pairs
    .sorted_by(pair => (folded[pair.first][..], folded[pair.second][..]))
    .map(pair => ListedPair { pair, is_settled, mark: register.marks.get(pair) })
}
