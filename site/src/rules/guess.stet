// The guess that two records with similar names are one company.
import json { Json }
import ./ledger { CompanyId }
import ./links { Links }

pub data Guess { first: CompanyId, second: CompanyId }
pub Guess is Json

// If the company is one of the two records, this is the other.
pub fn Guess.other(self, company: CompanyId) -> CompanyId? {
  if company == @first { return @second }
  if company == @second { @first } else { none }
}

// The companies include one of the two records, but not the other.
pub fn Guess.is_split_by(self, companies: [CompanyId]) -> Bool {
  companies.has(@first) != companies.has(@second)
}

// All that one tie supposes. Each party's own record comes first, and then the one that it's taken
// for, which may be the same.
pub data Guesses { client: Guess, opponent: Guess, other: Guess? }

fn Guesses.are_next(self, a: CompanyId, b: CompanyId) -> Bool {
  a == b or @client.other(a) == b or @opponent.other(a) == b or @other?.other(a) == b
}

fn Guesses.records(self) -> [CompanyId; 6] {
  other = @other else @client
  [@client.first, @client.second, @opponent.first, @opponent.second, other.first, other.second]
}

// The guesses take two records as one company, maybe by way of others.
pub fn Guesses.join(self, a: CompanyId, b: CompanyId) -> Bool {
  claim every x: CompanyId {
    every y: CompanyId {
      if a != b and @are_next(a, x) and @are_next(x, y) and @are_next(y, b) { result }
    }
  }

  claim if result { @records().has(a) and @records().has(b) }

  records = @records()
  a != b
    and records.any(x => @are_next(a, x) and records.any(y => @are_next(x, y) and @are_next(y, b)))
}

pub spec fn Guesses.heed(self, marked: Links) -> Bool {
  opaque

  every a: CompanyId {
    every b: CompanyId { not (@join(a, b) and marked.has(a, b)) }
  }
}

// No one guess is of a marked pair, but two may be of a third record and each of that pair.
pub fn Guesses.go_against(self, marked: Links) -> Bool {
  claim result == not @heed(marked)

  records = @records()
  prove every a: CompanyId {
    every b: CompanyId {
      if @join(a, b) {
        (any i in 0..6 { records[i] == a }) and any i in 0..6 { records[i] == b }
      }
    }
  }

  records.any(a => records.any(b => marked.from(a).has(b) and @join(a, b)))
}

// A party is taken for the same record in both, and this supposes no more than the other.
pub spec fn Guess.is_within(self, other: Guess) -> Bool {
  @second == other.second and (@first == other.first or @first == @second)
}

pub proof fn fewer_guesses_join_less(fewer: Guesses, more: Guesses) {
  require fewer.client.is_within(more.client) and fewer.opponent.is_within(more.opponent)
  require every a: CompanyId {
    fewer.other is none or fewer.other?.other(a) == more.other?.other(a)
  }

  claim every a: CompanyId {
    every b: CompanyId { more.join(a, b) or not fewer.join(a, b) }
  }
}
