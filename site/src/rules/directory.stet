// Which companies a name might mean.
import ./guess { Guess }
import ./ledger { CompanyId }
import ./links { Links }
import ./names { Name }
import ./register { Company, Register }

pub type Likeness = exact | former | similar
pub data Candidate { key company: CompanyId, likeness: Likeness }

pub fn Candidate.is_sure(self) -> Bool { @likeness != :similar }

pub data Entry { company: CompanyId, current: Name, former: List<Name> }

// Comparing names is slow and doesn't depend on the date, so the lookalikes are found once.
pub type Directory {
  pub readonly entries: List<Entry>,
  pub readonly guesses: List<Guess>,
  lookalikes: Links,
}
  claim has_every_pair(@guesses, @entries)

spec fn has_every_pair(guesses: [Guess], entries: [Entry]) -> Bool {
  every later in 0..entries.size {
    every earlier in 0..later {
      if entries[earlier].looks_like(entries[later]) {
        guesses.has(Guess { first: entries[earlier].company, second: entries[later].company })
      }
    }
  }
}

pub fn Directory.new(register: Register) -> Directory {
  entries = register.companies.map((id, company) => entry_for(id, company))
  guesses = similar_pairs(entries)

  var lookalikes = Links()
  for guess in guesses {
    lookalikes.add([guess.first], guess.second)
    lookalikes.add([guess.second], guess.first)
  }

  Directory { entries, guesses, lookalikes }
}

fn similar_pairs(entries: [Entry]) -> List<Guess> {
  claim has_every_pair(result, entries)

  var found = List<Guess>()
  for at, later in entries {
    for earlier in entries[..at] {
      if earlier.looks_like(later) {
        found.push(Guess { first: earlier.company, second: later.company })
      }
    }
  }

  found
}

fn entry_for(id: CompanyId, company: Company) -> Entry {
  Entry {
    company: id,
    current: Name(company.name),
    former: company.former_names.map(it => Name(it.name)),
  }
}

fn Entry.looks_like(self, other: Entry) -> Bool {
  @company != other.company
    and (@resembles(other.current) or other.former.any(name => @resembles(name)))
}

pub fn Entry.resembles(self, name: Name) -> Bool {
  @current.resembles(name) or @former.any(former => former.resembles(name))
}

fn Entry.likeness(self, name: Name) -> Likeness? {
  if @current.is_same(name) { return :exact }
  if @former.any(former => former.is_same(name)) { return :former }
  if @resembles(name) { :similar } else { none }
}

pub fn Directory.look_up(self, name: Name) -> List<Candidate> {
  // A company whose name only resembles this one is always offered, and never as an exact match.
  claim every entry in @entries {
    if entry.resembles(name) and not entry.current.is_same(name) {
      any found in result { found.company == entry.company and found.likeness != :exact }
    }
  }

  named = @entries.find_where(entry => entry.current.is_same(name))
  var found = List<Candidate>()
  for entry in @entries {
    if entry.likeness(name) is some(likeness) {
      found.push(Candidate { company: entry.company, likeness })
    } else if named is some(at) and @entries[at].looks_like(entry) {
      found.push(Candidate { company: entry.company, likeness: :similar })
    }
  }

  found
}

// A party to a matter, and then any company that may be a second record of it.
pub fn Directory.identities(self, company: CompanyId) -> List<Candidate> {
  claim result.size > 0 and result[0] == Candidate { company, likeness: :exact }

  others = @lookalikes.from(company)
  [Candidate { company, likeness: :exact }]
    + others.map(other => Candidate { company: other, likeness: :similar })
}
