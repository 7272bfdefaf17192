// The guess that two records with similar names are one company.
import json { Json }
import ./ledger { CompanyId }

pub data Guess { first: CompanyId, second: CompanyId }
pub Guess is Json

// If the company is one of the two records, this is the other.
pub fn Guess.other(self, company: CompanyId) -> CompanyId? {
  if company == @first { return @second }
  if company == @second { @first } else { none }
}

// The companies include one of the two records, but not the other.
pub fn Guess.is_split_by(self, companies: [CompanyId]) -> Bool {
  companies.has(@first) != companies.has(@second)
}
