// A snapshot's ties and gaps are those of the register that it was made from.
import ../directory { Directory, has_pair }
import ../guess { Guess, Guesses, TakenFor, fewer_guesses_join_less }
import ../guessed_ties { IfSame, order_is_ignored }
import ../ledger { CompanyId }
import ../matter { Side }
import ../meaning { AsOf }
import ../screening { are_all_traced, are_in_conflict, is_traced, stay_apart }
import ../snapshot { Party, Snapshot, are_parties }

pub proof fn ties_agree(
  firm: AsOf,
  now: Snapshot,
  directory: Directory,
  client: TakenFor,
  opponent: TakenFor,
) {
  require now.shows(firm, directory)
  claim now.may_be_tied(client, opponent) == firm.has_tie(client, opponent)

  prove every guesses: Guesses { guesses.heed(now.marked) == firm.register.allows(guesses) }
  prove every guess: Guess {
    if has_pair(directory.guesses, guess.first, guess.second)
        and IfSame { recorded: now.families, guess }.ties(client.record, opponent.record)
        and Guesses { client, opponent, other: guess }.heed(now.marked) {
      now.may_be_tied(client, opponent)
    }
  } by {
    order_is_ignored(now.families, guess, client.record, opponent.record)
    fewer_guesses_join_less(
      Guesses { client, opponent, other: Guess { first: guess.second, second: guess.first } },
      Guesses { client, opponent, other: guess },
    )
  }

  prove every guess in directory.guesses { firm.register.are_unsettled(guess.first, guess.second) }
}

pub proof fn pairs_agree(
  firm: AsOf,
  now: Snapshot,
  directory: Directory,
  client: Party,
  opponent: Party,
  ours: CompanyId,
  theirs: CompanyId,
) {
  require now.shows(firm, directory)
  require directory.are_identities(client.candidates, ours)
  require directory.are_identities(opponent.candidates, theirs)
  claim stay_apart(now, client, opponent) == not firm.may_be_tied(ours, theirs)
  claim are_in_conflict(now.families, client, opponent)
    == (not client.is_past and firm.are_family(ours, theirs))

  candidates_agree(firm, directory, client, ours)
  candidates_agree(firm, directory, opponent, theirs)
  prove every a: TakenFor {
    every b: TakenFor { now.may_be_tied(a, b) == firm.has_tie(a, b) }
  } by {
    ties_agree(firm, now, directory, a, b)
  }
}

pub proof fn candidates_agree(firm: AsOf, directory: Directory, party: Party, company: CompanyId) {
  require directory.is_from(firm.register) and directory.are_identities(party.candidates, company)
  claim every other: CompanyId {
    firm.may_be(company, other) == party.candidates.any(it => it.company == other)
  }
}

pub proof fn gaps_agree(firm: AsOf, now: Snapshot, directory: Directory) {
  require now.shows(firm, directory)
  claim are_all_traced(now) == not firm.has_untraced_party()

  side_is_traced(firm, now, directory, now.clients, :client)
  side_is_traced(firm, now, directory, now.opponents, :opponent)
}

proof fn side_is_traced(firm: AsOf, now: Snapshot, directory: Directory, own: [Party], side: Side) {
  require are_parties(own, firm.register, directory, firm.day, side)
  require every id: CompanyId { now.families.chart.is_traced(id) == firm.is_traced(id) }
  claim (every it in own { is_traced(now.families.chart, it) }) == every id: CompanyId {
    if firm.register.is_party(id, side, firm.day) { firm.is_traced(id) }
  }

  prove every it in own {
    it.company() is some(company) and is_traced(now.families.chart, it) == firm.is_traced(company)
  }
}
