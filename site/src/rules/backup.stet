// The register as a file, and as the text that the browser keeps.
import json { Json }
import ./ledger { CompanyId, Holder }
import ./names
import ./register { Register }

data Backup { client_families: Register }
Backup is Json { is_saved = true }

pub fn write(register: Register) -> Text { json.encode(Backup { client_families: register }) }

// Each field of a Register has a default, so without these a missing list would be an empty one.
data Lists { companies: List<json.RawJson>, matters: List<json.RawJson> }
Lists is Json

data ListsInBackup { client_families: Lists }
ListsInBackup is Json

// The browser's own text. People repair it by hand, so a field that isn't known may be a misspelt
// one. Decoding a Register also tests its claims.
pub fn decode_stored(text: Str) -> Register? {
  _ = try json.try_decode<Lists>(text)
  json.decode_saved<Register>(text) catch _ { none }
}

fn decode_backup(text: Str) -> Register? {
  _ = try json.try_decode<ListsInBackup>(text)
  backup = json.decode_saved<Backup>(text) catch _ { return none }
  backup.client_families
}

// A file has to pass more than the browser's own text does. Refusing a file costs nothing, since
// the register stays as it was. The browser's text may be the only copy, and refusing it stops all
// work, so it opens with these lesser faults. An unlisted buyer then counts as untraced, and two
// names that differ only in case or spacing as similar, so neither is passed as clear.
pub fn read(text: Str) -> Register? {
  // The browser's own text may have been downloaded.
  register = try (decode_backup(text) else decode_stored(text))
  if has_distinct_names(register) and lists_every_buyer(register) { register } else { none }
}

fn has_distinct_names(register: Register) -> Bool {
  identities = register.companies.map((_, company) => names.identity_of(company.name))
  not identities.has("") and Set.of(identities).size == identities.size
}

fn lists_every_buyer(register: Register) -> Bool {
  register.companies.all(
    (id, it) => it.ledger.transfers.all(sale => can_hold(register, sale.buyer, id))
  )
}

fn can_hold(register: Register, holder: Holder, company: CompanyId) -> Bool {
  :company(id) = holder else return true
  id != company and register.companies.has(id)
}
