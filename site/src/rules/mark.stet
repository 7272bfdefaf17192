// Someone's word that two records are different companies.
import json { Json }
import time { Date }
import ./ledger { CompanyId }

// Two records, with the one that was entered first in `first`. Unlike a Guess, it supposes nothing
// about them.
pub data Pair { first: CompanyId, second: CompanyId }
pub Pair is Json

pub fn Pair.new(a: CompanyId, b: CompanyId) -> Pair { Pair { first: min(a, b), second: max(a, b) } }

pub fn Pair.has(self, company: CompanyId) -> Bool { @first == company or @second == company }

// It keeps all the names, current and former, that each record had when it was made.
pub data Mark {
  marked_by: Text,
  reason: Text,
  day: Date,
  first_names: List<Text>,
  second_names: List<Text>,
}

pub Mark is Json
