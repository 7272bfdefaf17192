// Marking two records as different companies.
part of register

// The two have a mark, and whoever made it knew all the names that they now have.
pub spec fn Register.are_marked(self, a: CompanyId, b: CompanyId) -> Bool {
  opaque

  pair = Pair(a, b)
  @marks.get(pair) is some(mark)
    and @companies[pair.first].has_only(mark.first_names)
    and @companies[pair.second].has_only(mark.second_names)
}

// The guesses take no marked pair as one company.
pub spec fn Register.allows(self, guesses: Guesses) -> Bool {
  opaque

  every a: CompanyId {
    every b: CompanyId { not (guesses.join(a, b) and @are_marked(a, b)) }
  }
}

spec fn Company.has_only(self, known: [Text]) -> Bool {
  is_among(@name, known) and every former in @former_names { is_among(former.name, known) }
}

fn is_among(name: Str, known: [Text]) -> Bool {
  known.has(name) or known.any(it => names.identity_of(it) == names.identity_of(name))
}

// A mark stays in the register, but doesn't count, while either record has a name that it lacks.
pub fn Register.is_marked(self, pair: Pair) -> Bool {
  claim result == (pair.first < pair.second and @are_marked(pair.first, pair.second))

  mark = @marks.get(pair) else return false
  @companies[pair.first].spellings().all(name => is_among(name, mark.first_names))
    and @companies[pair.second].spellings().all(name => is_among(name, mark.second_names))
}

pub fn Register.marked_pairs(self) -> List<Pair> {
  claim every a: CompanyId {
    every b: CompanyId { result.has(Pair(a, b)) == @are_marked(a, b) }
  }

  claim every pair in result { pair.first < pair.second }

  @marks.keys().filter(pair => @is_marked(pair))
}

fn Company.spellings(self) -> List<Text> {
  claim @is_spelled(result)

  [@name] + @former_names.map(it => it.name)
}

// proofs/settling shows that the two then have the same conflicts.
pub spec fn Register.differs_only_in_marks(self, other: Register) -> Bool {
  identical(self, Register { ..other, marks: @marks })
}

// The mark has just the names that the two records have, so it can't cover one that's added later.
spec fn has_names_of(mark: Mark, companies: Map<CompanyId, Company>, pair: Pair) -> Bool {
  opaque

  companies[pair.first].is_spelled(mark.first_names)
    and companies[pair.second].is_spelled(mark.second_names)
}

spec fn Company.is_spelled(self, known: [Text]) -> Bool {
  known.has(@name)
    and (every it in @former_names { known.has(it.name) })
    and every name in known { name == @name or @former_names.any(it => it.name == name) }
}

// `seen` is the register as the form found it.
pub fn Register.mark(
  edit self,
  seen: Register,
  pairs: [Pair],
  marked_by: Str,
  reason: Str,
  day: Date,
) {
  require every pair in pairs { pair.first < pair.second }
  claim if fails { identical(self, old self) }
  claim @differs_only_in_marks(old self)
  claim every other: Pair {
    pairs.has(other) or @marks.get(other) == (old @marks).get(other)
  }

  claim if succeeds {
    every pair in pairs {
      @marks.get(pair) is some(mark) and has_names_of(mark, @companies, pair)
    }
  }

  claim if succeeds {
    every pair in pairs { @are_marked(pair.first, pair.second) }
  }

  // Nobody vouches for a record that they haven't seen, or writes over another tab's mark.
  claim if succeeds {
    every pair in pairs {
      @companies.get(pair.first) == seen.companies.get(pair.first)
        and @companies.get(pair.second) == seen.companies.get(pair.second)
        and (old @marks).get(pair) == seen.marks.get(pair)
    }
  }

  (signed, why) = (names.tidy(marked_by), unicode.trim(reason))
  if signed.is_empty() { fail Refusal.unsigned }
  if why.is_empty() { fail Refusal.blank_reason }
  @confirm_records(seen, pairs.flat_map(it => [it.first, it.second]))
  if pairs.any(pair => @marks.get(pair) != seen.marks.get(pair)) { fail Refusal.changed }

  for at, pair in pairs {
    invariant every done in pairs[..at] {
      @marks.get(done) is some(mark) and has_names_of(mark, @companies, done)
    }

    @marks[pair] = Mark {
      marked_by: signed,
      reason: why,
      day,
      first_names: @companies[pair.first].spellings(),
      second_names: @companies[pair.second].spellings(),
    }
  }
}

pub fn Register.withdraw(edit self, pair: Pair, seen: Mark) {
  claim if fails { identical(self, old self) } else { not @marks.has(pair) }
  claim @differs_only_in_marks(old self)
  claim every other, was in old @marks {
    @marks.get(other) == was or (other == pair and was == seen)
  }

  mark = @marks.get(pair) else fail Refusal.gone
  if mark != seen { fail Refusal.changed }
  @marks.retain((other, _) => other != pair)
}

// A record is a company's names and deals, its deals in others' shares, and its matters.
fn Register.confirm_records(self, seen: Register, ids: [CompanyId]) {
  claim if succeeds {
    every id in ids {
      @companies.has(id) and @companies.get(id) == seen.companies.get(id)
    }
  }

  for id in Set.of(ids) {
    company = @companies.get(id) else fail Refusal.gone
    if seen.companies.get(id) != company
        or @dealings_of(id) != seen.dealings_of(id)
        or @matters_of(id) != seen.matters_of(id) {
      fail Refusal.changed
    }
  }
}

fn Register.dealings_of(self, id: CompanyId) -> List<Deal> {
  @companies
    .map((company, it) => Deal { company, transfers: it.ledger.dealings_of(id) })
    .filter(deal => not deal.transfers.is_empty())
}

pub fn Register.matters_of(self, id: CompanyId) -> List<Matter> {
  @matters.values().filter(matter => matter.names(id))
}
