// An index from each company to some others.
import ./ledger { CompanyId }

pub type Links { targets: Map<CompanyId, List<CompanyId>> = Map() }

pub fn Links.new() -> Links { Links {} }

// They're in the order that they were added.
pub fn Links.from(self, source: CompanyId) -> [CompanyId] {
  if @targets.get(source) is some(found) { found } else { [] }
}

pub spec fn Links.has(self, source: CompanyId, target: CompanyId) -> Bool {
  @targets.has(source) and @targets[source].has(target)
}

pub fn Links.add(edit self, sources: [CompanyId], target: CompanyId) {
  claim every a: CompanyId {
    every b: CompanyId {
      @has(a, b) == ((old self).has(a, b) or (sources.has(a) and b == target))
    }
  }

  for at, source in sources {
    invariant every a: CompanyId {
      every b: CompanyId {
        @has(a, b) == ((old self).has(a, b) or (sources[..at].has(a) and b == target))
      }
    }

    @targets.get_or_insert(source, []).push(target)
  }
}
