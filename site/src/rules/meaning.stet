// What README.md's table of verdicts means, in terms of the register alone. The claims of
// `screen`, `check_matter` and `Impact.new` are written in these words.
import time { Date }
import ./guess { Guess, Guesses, TakenFor }
import ./guessed_ties { IfSame }
import ./ledger { CompanyId }
import ./register { Register }

pub spec data AsOf { register: Register, day: Date }

// A proof can't take for granted that a call returns, since it might run out of memory.
pub spec fn AsOf.has_families(self) -> Bool { @register.families_on(@day) returns _ }

// They're one company, or one controls the other, or a third controls both.
pub spec fn AsOf.are_family(self, a: CompanyId, b: CompanyId) -> Bool {
  opaque

  @has_families() and @register.families_on(@day).are_family(a, b)
}

// The records that two parties are taken for are tied as things are recorded, or would be if one
// unsettled pair were the same.
pub spec fn AsOf.has_tie(self, client: TakenFor, opponent: TakenFor) -> Bool {
  opaque

  if not @has_families() { return false }
  recorded = @register.families_on(@day)
  (recorded.are_tied(client.record, opponent.record)
      and @register.allows(Guesses { client, opponent, other: none }))
    or any guess: Guess {
      @register.are_unsettled(guess.first, guess.second)
        and IfSame { recorded, guess }.ties(client.record, opponent.record)
        and @register.allows(Guesses { client, opponent, other: guess })
    }
}

pub spec fn AsOf.may_be(self, party: CompanyId, company: CompanyId) -> Bool {
  party == company or @register.are_unsettled(party, company)
}

// A party's own unsettled namesakes are tried as well as that one pair.
pub spec fn AsOf.may_be_tied(self, client: CompanyId, opponent: CompanyId) -> Bool {
  opaque

  claim if @are_family(client, opponent) { result }

  prove if @are_family(client, opponent) {
    @has_tie(TakenFor { own: client, record: client }, TakenFor { own: opponent, record: opponent })
  }

  any ours: CompanyId {
    any theirs: CompanyId {
      @may_be(client, ours)
        and @may_be(opponent, theirs)
        and @has_tie(
          TakenFor { own: client, record: ours },
          TakenFor { own: opponent, record: theirs },
        )
    }
  }
}

pub spec fn AsOf.is_traced(self, company: CompanyId) -> Bool {
  opaque

  not @has_families() or @register.families_on(@day).chart.is_traced(company)
}

// Untraced shares above either of them might belong to the other.
pub spec fn AsOf.are_surely_apart(self, client: CompanyId, opponent: CompanyId) -> Bool {
  opaque

  not @may_be_tied(client, opponent) and @is_traced(client) and @is_traced(opponent)
}

// This includes a past client, until the look-back ends.
pub spec fn AsOf.is_client(self, company: CompanyId) -> Bool {
  @register.is_party(company, :client, @day)
}

pub spec fn AsOf.is_current_client(self, company: CompanyId) -> Bool {
  @register.is_current(company, :client, @day)
}

pub spec fn AsOf.is_opponent(self, company: CompanyId) -> Bool {
  @register.is_party(company, :opponent, @day)
}

pub spec fn AsOf.is_conflict(self, client: CompanyId, opponent: CompanyId) -> Bool {
  opaque

  claim if result { @is_clash(client, opponent) }

  @is_current_client(client) and @is_opponent(opponent) and @are_family(client, opponent)
}

// It's a conflict, or a point for review.
pub spec fn AsOf.is_clash(self, client: CompanyId, opponent: CompanyId) -> Bool {
  opaque

  @is_client(client) and @is_opponent(opponent) and @may_be_tied(client, opponent)
}

pub spec fn AsOf.has_conflict(self) -> Bool {
  any client: CompanyId {
    any opponent: CompanyId { @is_conflict(client, opponent) }
  }
}

pub spec fn AsOf.has_clash(self) -> Bool {
  any client: CompanyId {
    any opponent: CompanyId { @is_clash(client, opponent) }
  }
}

pub spec fn AsOf.has_untraced_party(self) -> Bool {
  opaque

  any party: CompanyId {
    (@is_client(party) or @is_opponent(party)) and not @is_traced(party)
  }
}

// Ownership is as it was on an earlier day, and nobody has become a party since.
pub spec fn AsOf.adds_nothing_to(self, earlier: AsOf) -> Bool {
  opaque

  @has_ownership_of(earlier) and every company: CompanyId {
    @is_current_client(company) == earlier.is_current_client(company)
      and @is_opponent(company) == earlier.is_opponent(company)
      and (earlier.is_client(company) or not @is_client(company))
  }
}

pub spec fn AsOf.has_ownership_of(self, other: AsOf) -> Bool {
  opaque

  (every company: CompanyId { @is_traced(company) == other.is_traced(company) })
    and every a: CompanyId {
      every b: CompanyId {
        @are_family(a, b) == other.are_family(a, b)
          and @may_be_tied(a, b) == other.may_be_tied(a, b)
      }
    }
}
