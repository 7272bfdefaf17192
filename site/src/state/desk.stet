// What's open beside the outline.
import time { Date }
import ../rules/decision { Facts }
import ../rules/ledger { CompanyId, Holder }
import ../rules/mark { Pair }
import ../rules/matter { Matter, MatterId }
import ../rules/register { RecordedDeal, Register }

pub table Tab | label: Str {
  conflicts   | "Conflicts"
  company     | "Company"
  matters     | "Matters"
  intake      | "New matter"
  pairs       | "Similar names"
  thresholds  | "Thresholds"
  deal        | "Deal"
}

pub type Form =
  | new_company(name: Text, owner: Holder)
  | names(CompanyId)
  | matter(MatterId?, Matter)
  | checked_matter(Matter)
  | decision(pair: Text, facts: Facts, read_on: Date)
  | mark(List<Pair>)
  | merge(kept: CompanyId, other: CompanyId?)
  | redate(RecordedDeal)
  | open_file
  | start_over(question: Text, next: Register)

pub var form: Form? = none
pub var tab = Tab.conflicts
pub var selected: CompanyId? = none

// The list of similar names only shows the pairs that have all of these records.
pub var compared: List<CompanyId> = []

pub fn open(wanted: Tab) {
  @tab = wanted
  @compared = []

  // On a phone, the tabs are below the outline.
  Window.scroll_to("work")
}

pub fn select(company: CompanyId?) { @selected = company }

pub fn show_company(company: CompanyId) {
  select(company)
  open(:company)
  Window.scroll_into_view("company-name")
}

pub fn compare(records: [CompanyId]) { @compared = records }

pub fn show_pair(pair: Pair) {
  open(:pairs)
  compare([pair.first, pair.second])
}

pub fn open_form(wanted: Form) { @form = wanted }

pub fn close_form() { @form = none }
