// What a check may suppose about records with similar names.
import json { Json }
import ./ledger { CompanyId }
import ./links { Links }
import ./mark { Pair }

// The guess that two different records, whose names are similar, are one company. They're in the
// register's order, which a saved decision's path relies on.
pub data Guess { first: CompanyId, second: CompanyId }
pub Guess is Json

// Marking or merging this pair settles the guess.
pub fn Guess.pair(self) -> Pair { Pair(@first, @second) }

// If the company is one of the two records, this is the other.
pub fn Guess.other(self, company: CompanyId) -> CompanyId? {
  if company == @first { return @second }
  if company == @second { @first } else { none }
}

// The companies include one of the two records, but not the other.
pub fn Guess.is_split_by(self, companies: [CompanyId]) -> Bool {
  companies.has(@first) != companies.has(@second)
}

// A party's own record, and the one that a tie takes it for. That's a lookalike, or else itself.
pub data TakenFor { own: CompanyId, record: CompanyId }

// Taking a party for itself supposes nothing, so there's no pair to settle.
pub fn TakenFor.pair(self) -> Pair? {
  if @own == @record { none } else { Pair(@own, @record) }
}

fn TakenFor.joins(self, a: CompanyId, b: CompanyId) -> Bool {
  (a == @own and b == @record) or (a == @record and b == @own)
}

// All that one tie supposes.
pub data Guesses { client: TakenFor, opponent: TakenFor, other: Guess? }

fn Guesses.are_next(self, a: CompanyId, b: CompanyId) -> Bool {
  a == b or @client.joins(a, b) or @opponent.joins(a, b) or @other?.other(a) == b
}

fn Guesses.records(self) -> [CompanyId; 6] {
  (first, second) = (@other?.first else @client.own, @other?.second else @client.own)
  [@client.own, @client.record, @opponent.own, @opponent.record, first, second]
}

// The guesses take two records as one company, maybe by way of others.
pub fn Guesses.join(self, a: CompanyId, b: CompanyId) -> Bool {
  claim every x: CompanyId {
    every y: CompanyId {
      if a != b and @are_next(a, x) and @are_next(x, y) and @are_next(y, b) { result }
    }
  }

  claim if result { @records().has(a) and @records().has(b) }

  records = @records()
  a != b
    and records.any(x => @are_next(a, x) and records.any(y => @are_next(x, y) and @are_next(y, b)))
}

pub spec fn Guesses.heed(self, marked: Links) -> Bool {
  opaque

  every a: CompanyId {
    every b: CompanyId { not (@join(a, b) and marked.has(a, b)) }
  }
}

// No one guess is of a marked pair, but two may be of a third record and each of that pair.
pub fn Guesses.go_against(self, marked: Links) -> Bool {
  claim result == not @heed(marked)

  records = @records()
  prove every a: CompanyId {
    every b: CompanyId {
      if @join(a, b) {
        (any i in 0..6 { records[i] == a }) and any i in 0..6 { records[i] == b }
      }
    }
  }

  records.any(a => records.any(b => marked.from(a).has(b) and @join(a, b)))
}

// A party is taken for the same record in both, and this supposes no more than the other.
pub spec fn TakenFor.is_within(self, other: TakenFor) -> Bool {
  @record == other.record and (@own == other.own or @own == @record)
}

pub proof fn fewer_guesses_join_less(fewer: Guesses, more: Guesses) {
  require fewer.client.is_within(more.client) and fewer.opponent.is_within(more.opponent)
  require every a: CompanyId {
    fewer.other is none or fewer.other?.other(a) == more.other?.other(a)
  }

  claim every a: CompanyId {
    every b: CompanyId { more.join(a, b) or not fewer.join(a, b) }
  }
}
