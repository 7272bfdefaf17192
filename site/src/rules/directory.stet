// Which companies a name might mean.
import ./guess { Guess }
import ./ledger { CompanyId }
import ./links { Links }
import ./names { Name }
import ./register { Company, Deal, Register }

part proofs/directory

pub type Likeness = exact | former | similar
pub data Candidate { key company: CompanyId, likeness: Likeness }

pub fn Candidate.is_sure(self) -> Bool { @likeness != :similar }

pub data Entry { company: CompanyId, current: Name, former: List<Name> }

// Comparing names is slow and doesn't depend on the date, so the lookalikes are found once.
// `marked` has those that are marked as different, which are neither guesses nor lookalikes.
pub type Directory {
  pub readonly entries: List<Entry>,
  pub readonly guesses: List<Guess>,
  pub readonly marked: Links,
  lookalikes: Links,
}
  claim has_every_pair(@guesses, @entries, @marked)
  claim every a: CompanyId {
    every b: CompanyId { @lookalikes.has(a, b) == has_pair(@guesses, a, b) }
  }

pub spec fn has_pair(guesses: [Guess], a: CompanyId, b: CompanyId) -> Bool {
  guesses.has(Guess { first: a, second: b }) or guesses.has(Guess { first: b, second: a })
}

// It has every company under all of its names, and its guesses are just the unsettled pairs.
pub spec fn Directory.is_from(self, register: Register) -> Bool {
  are_entries_of(@entries, register) and are_marks_of(@marked, register) and every a: CompanyId {
    every b: CompanyId { has_pair(@guesses, a, b) == register.are_unsettled(a, b) }
  }
}

pub spec fn are_marks_of(marked: Links, register: Register) -> Bool {
  every a: CompanyId {
    every b: CompanyId { marked.has(a, b) == register.are_marked(a, b) }
  }
}

spec fn are_entries_of(entries: [Entry], register: Register) -> Bool {
  (every id, _ in register.companies { entries.any(it => it.company == id) })
    and every entry in entries {
      register.companies.has(entry.company)
        and entry.has_names_of(register.companies[entry.company])
    }
}

spec fn Entry.has_names_of(self, company: Company) -> Bool {
  opaque

  @current.is_written(company.name)
    and @former.size == company.former_names.size
    and every at in 0..@former.size { @former[at].is_written(company.former_names[at].name) }
}

spec fn has_every_pair(guesses: [Guess], entries: [Entry], marked: Links) -> Bool {
  every later in 0..entries.size {
    every earlier in 0..later {
      if entries[earlier].may_be(entries[later], marked) {
        guesses.has(Guess { first: entries[earlier].company, second: entries[later].company })
      }
    }
  }
}

spec fn has_cause(guess: Guess, entries: [Entry], marked: Links) -> Bool {
  any a in entries {
    any b in entries {
      a.may_be(b, marked) and guess == Guess { first: a.company, second: b.company }
    }
  }
}

pub fn Directory.new(register: Register) -> Directory {
  claim result.is_from(register)

  entries = entries_of(register)
  marked = Links.both_ways(register.marked_pairs().map(it => (it.first, it.second)))
  guesses = similar_pairs(entries, marked)
  prove every a: CompanyId {
    every b: CompanyId { has_pair(guesses, a, b) == register.are_unsettled(a, b) }
  } by {
    pairs_are_unsettled(register, entries, marked, guesses, a, b)
  }

  lookalikes = Links.both_ways(guesses.map(it => (it.first, it.second)))
  Directory { lookalikes, entries, guesses, marked }
}

// A deal changes no names or marks, so one directory serves with it and without it.
pub proof fn Directory.outlasts_deal(self, before: Register, deal: Deal, after: Register) {
  require @is_from(before) and after.is_after(before, deal)
  claim @is_from(after)

  prove every a: CompanyId {
    every b: CompanyId {
      before.are_namesakes(a, b) == after.are_namesakes(a, b)
        and before.are_marked(a, b) == after.are_marked(a, b)
    }
  }
}

fn entries_of(register: Register) -> List<Entry> {
  claim are_entries_of(result, register)

  var entries = List<Entry>()
  for id, company in register.companies { entries.push(entry_for(id, company)) }

  entries
}

fn similar_pairs(entries: [Entry], marked: Links) -> List<Guess> {
  claim has_every_pair(result, entries, marked)
  claim every guess in result { has_cause(guess, entries, marked) }

  var found = List<Guess>()
  for at, later in entries {
    for earlier in entries[..at] {
      if earlier.may_be(later, marked) {
        found.push(Guess { first: earlier.company, second: later.company })
      }
    }
  }

  found
}

fn entry_for(id: CompanyId, company: Company) -> Entry {
  claim result.company == id and result.has_names_of(company)

  Entry {
    company: id,
    current: Name(company.name),
    former: company.former_names.map(it => Name(it.name)),
  }
}

fn Entry.looks_like(self, other: Entry) -> Bool {
  @company != other.company
    and (@resembles(other.current) or other.former.any(name => @resembles(name)))
}

fn Entry.is_marked(self, other: Entry, marked: Links) -> Bool {
  marked.from(@company).has(other.company)
}

fn Entry.may_be(self, other: Entry, marked: Links) -> Bool {
  @looks_like(other) and not @is_marked(other, marked)
}

pub fn Entry.resembles(self, name: Name) -> Bool {
  @current.resembles(name) or @former.any(former => former.resembles(name))
}

// `named` has the company whose current name this is, if there is one.
fn Entry.likeness(self, name: Name, named: [Entry], marked: Links) -> Likeness? {
  if @current.is_same(name) { return :exact }
  if @former.any(former => former.is_same(name)) { return :former }
  if named.any(it => it.may_be(self, marked)) { return :similar }
  if @resembles(name) and not named.any(it => it.is_marked(self, marked)) { :similar } else { none }
}

// They're just the companies that the name may mean, and each has the right likeness.
pub spec fn are_candidates(found: [Candidate], register: Register, name: Name) -> Bool {
  opaque

  (every id: CompanyId {
    found.any(it => it.company == id) == register.may_be_named(id, name)
  })
    and every it in found {
      (it.likeness == :exact) == register.is_named(it.company, name)
        and it.is_sure() == register.is_or_was_named(it.company, name)
    }
}

pub fn Directory.look_up(self, name: Name) -> List<Candidate> {
  // A company whose name only resembles this one is always offered, and never as an exact match,
  // unless it's marked as different from the one that has the name.
  claim every entry in @entries {
    if entry.resembles(name) and not entry.current.is_same(name) {
      (any found in result { found.company == entry.company and found.likeness != :exact })
        or any it in @entries {
          it.current.is_same(name) and @marked.has(it.company, entry.company)
        }
    }
  }

  claim every register: Register {
    if @is_from(register) { are_candidates(result, register, name) }
  }

  named = @entries.filter(entry => entry.current.is_same(name))
  var found = List<Candidate>()
  for entry in @entries {
    if entry.likeness(name, named, @marked) is some(likeness) {
      found.push(Candidate { company: entry.company, likeness })
    }
  }

  prove every register: Register {
    if @is_from(register) { are_candidates(found, register, name) }
  } by {
    matches_are_candidates(register, @entries, @marked, name, named, found)
  }

  found
}

pub spec fn Directory.are_identities(self, found: [Candidate], company: CompanyId) -> Bool {
  found.first() == Candidate { company, likeness: :exact }
    and (every it in found {
      it == found[0] or (it.likeness == :similar and has_pair(@guesses, company, it.company))
    })
    and every other: CompanyId {
      if has_pair(@guesses, company, other) {
        found.has(Candidate { company: other, likeness: :similar })
      }
    }
}

// A party to a matter, and then any company that may be a second record of it.
pub fn Directory.identities(self, company: CompanyId) -> List<Candidate> {
  claim @are_identities(result, company)

  others = @lookalikes.from(company)
  [Candidate { company, likeness: :exact }]
    + others.map(other => Candidate { company: other, likeness: :similar })
}
