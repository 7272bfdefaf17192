// The matter that's being checked. It's kept here so that it outlasts a look at another tab.
import ../rules/intake { Proposal }
import ../rules/ledger { CompanyId }
import ../rules/matter { Matter, Side }
import ../rules/names
import ./firm

pub data Entry { key id: Int, side: Side, name: Text = "" }

const blank: List<Entry> = [Entry { id: 1, side: :client }, Entry { id: 2, side: :opponent }]

pub var entries = blank

pub live proposal = Proposal { clients: typed_on(:client), opponents: typed_on(:opponent) }

// A matter can only be opened once each name is that of a company in the register.
pub live matter = as_matter()

fn typed_on(side: Side) -> List<Text> {
  @entries
    .filter(it => it.side == side)
    .map(it => names.tidy(it.name))
    .filter(it => not it.is_empty())
}

fn as_matter() -> Matter? {
  if @proposal.clients.is_empty() { return none }
  clients = try companies(@proposal.clients)
  Matter { title: "", clients, opponents: try companies(@proposal.opponents), opened: firm.today }
}

fn companies(typed: [Text]) -> List<CompanyId>? {
  var found = Set<CompanyId>()
  for name in typed { found.add(try firm.register.find(name)) }

  found.keys()
}

pub fn add(side: Side) {
  @entries.push(Entry { id: (@entries.last()?.id else 0) + 1, side })
}

pub fn remove(id: Int) { @entries.retain(it => it.id != id) }

pub fn set_name(id: Int, name: Str) {
  for edit entry in @entries {
    if entry.id == id { entry.name = name }
  }
}

pub fn clear() { @entries = blank }
