// The register as a file.
import json { Json }
import ./ledger { CompanyId, Holder }
import ./names
import ./register { Register }

data Backup { client_families: Register }
Backup is Json { is_saved = true }

pub fn write(register: Register) -> Text { json.encode(Backup { client_families: register }) }

// Each field of a Register has a default, so without this any object would be read as an empty one.
data Recognized { companies: json.RawJson, matters: json.RawJson }
Recognized is Json

// The browser keeps a register with no Backup around it, and that text may have been downloaded.
fn decode(text: Str) -> Register? {
  if json.try_decode<Recognized>(text) is not none { return json.try_decode<Register>(text) }
  json.try_decode<Backup>(text)?.client_families
}

// Reading a Register tests its claims. The rest is tested here, since a file may be edited by hand.
pub fn read(text: Str) -> Register? {
  register = try decode(text)
  if has_distinct_names(register) and lists_every_buyer(register) { register } else { none }
}

fn has_distinct_names(register: Register) -> Bool {
  identities = register.companies.map((_, company) => names.identity_of(company.name))
  not identities.has("") and Set.of(identities).size == identities.size
}

fn lists_every_buyer(register: Register) -> Bool {
  register.companies.all(
    (id, it) => it.ledger.transfers.all(sale => can_hold(register, sale.buyer, id))
  )
}

fn can_hold(register: Register, holder: Holder, company: CompanyId) -> Bool {
  :company(id) = holder else return true
  id != company and register.companies.has(id)
}
