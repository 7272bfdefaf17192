// The directory's entries answer as the register's own names do.
part of directory

proof fn pairs_are_unsettled(
  register: Register,
  entries: [Entry],
  marked: Links,
  guesses: [Guess],
  a: CompanyId,
  b: CompanyId,
) {
  require are_entries_of(entries, register) and are_marks_of(marked, register)
  require has_every_pair(guesses, entries, marked)
  require every guess in guesses { has_cause(guess, entries, marked) }
  claim has_pair(guesses, a, b) == register.are_unsettled(a, b)

  prove every ours in entries {
    every theirs in entries {
      ours.may_be(theirs, marked) == register.are_unsettled(ours.company, theirs.company)
    }
  } by {
    lookalikes_are_namesakes(register, ours, theirs)
  }

  register.namesakes_are_mutual(a, b)
}

proof fn lookalikes_are_namesakes(register: Register, a: Entry, b: Entry) {
  require register.companies.has(a.company) and a.has_names_of(register.companies[a.company])
  require register.companies.has(b.company) and b.has_names_of(register.companies[b.company])
  claim a.looks_like(b) == register.are_namesakes(a.company, b.company)

  entry_has_every_name(a, register.companies[a.company])
  entry_has_every_name(b, register.companies[b.company])
}

proof fn entry_has_every_name(entry: Entry, company: Company) {
  require entry.has_names_of(company)
  claim every name: Name {
    company.is_known_as(name) == (entry.current == name or entry.former.has(name))
  }

  claim every name: Name { entry.resembles(name) == company.has_name_like(name) }
}

spec fn are_matches(
  found: [Candidate],
  entries: [Entry],
  marked: Links,
  name: Name,
  named: [Entry],
) -> Bool {
  (every entry in entries {
    if entry.likeness(name, named, marked) is some(likeness) {
      found.has(Candidate { company: entry.company, likeness })
    }
  })
    and every it in found {
      any entry in entries {
        entry.company == it.company and entry.likeness(name, named, marked) == it.likeness
      }
    }
}

spec fn is_likeness(found: Likeness?, register: Register, id: CompanyId, name: Name) -> Bool {
  (found is not none) == register.may_be_named(id, name)
    and (found is some(:exact)) == register.is_named(id, name)
    and (found is some(:exact | :former)) == register.is_or_was_named(id, name)
}

proof fn matches_are_candidates(
  register: Register,
  entries: [Entry],
  marked: Links,
  name: Name,
  named: List<Entry>,
  found: [Candidate],
) {
  require are_entries_of(entries, register) and are_marks_of(marked, register)
  require are_matches(found, entries, marked, name, named)
  require named == entries.filter(entry => entry.current.is_same(name))
  claim are_candidates(found, register, name)

  prove every it in entries {
    is_likeness(it.likeness(name, named, marked), register, it.company, name)
  } by {
    likeness_is_right(register, entries, marked, name, named, it)
  }
}

proof fn likeness_is_right(
  register: Register,
  entries: [Entry],
  marked: Links,
  name: Name,
  named: List<Entry>,
  entry: Entry,
) {
  require are_entries_of(entries, register)
    and are_marks_of(marked, register)
    and entries.has(entry)
  require named == entries.filter(it => it.current.is_same(name))
  claim is_likeness(entry.likeness(name, named, marked), register, entry.company, name)

  entry_has_every_name(entry, register.companies[entry.company])
  prove every it in entries {
    it.current.is_same(name) == register.is_named(it.company, name)
  }

  prove every it in entries {
    it.may_be(entry, marked) == register.are_unsettled(it.company, entry.company)
  } by {
    lookalikes_are_namesakes(register, it, entry)
  }

  prove named.any(it => it.may_be(entry, marked)) == any other: CompanyId {
    register.is_named(other, name) and register.are_unsettled(other, entry.company)
  }

  prove named.any(it => it.is_marked(entry, marked)) == register.is_ruled_out(entry.company, name)

  prove register.is_or_was_named(entry.company, name)
    == (entry.current.is_same(name) or entry.former.any(it => it.is_same(name)))
}
