// An index from each id to some others, such as from a company to its matters.

pub type Links { targets: Map<Int, List<Int>> = Map() }
  claim every _, found in @targets { not found.is_empty() }

pub fn Links.new() -> Links { Links {} }

// Each of a pair's two ids leads to the other.
pub fn Links.both_ways(pairs: [(Int, Int)]) -> Links {
  claim every a: Int {
    every b: Int { result.has(a, b) == (pairs.has((a, b)) or pairs.has((b, a))) }
  }

  var links = Links()
  for (a, b) in pairs {
    links.add([a], b)
    links.add([b], a)
  }

  links
}

// They're in the order that they were added.
pub fn Links.from(self, source: Int) -> [Int] {
  if @targets.get(source) is some(found) { found } else { [] }
}

pub fn Links.sources(self) -> List<Int> {
  claim every source: Int {
    result.has(source) == any target: Int { @has(source, target) }
  }

  @targets.keys()
}

pub spec fn Links.has(self, source: Int, target: Int) -> Bool {
  @targets.has(source) and @targets[source].has(target)
}

pub fn Links.add(edit self, sources: [Int], target: Int) {
  claim every a: Int {
    every b: Int {
      @has(a, b) == ((old self).has(a, b) or (sources.has(a) and b == target))
    }
  }

  for at, source in sources {
    invariant every a: Int {
      every b: Int {
        @has(a, b) == ((old self).has(a, b) or (sources[..at].has(a) and b == target))
      }
    }

    @targets.get_or_insert(source, []).push(target)
  }
}
