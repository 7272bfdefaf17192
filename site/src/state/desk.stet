// What's open beside the outline.
import ../rules/ledger { CompanyId }

pub table Tab | label: Str {
  conflicts   | "Conflicts"
  company     | "Company"
  deal        | "Deal"
}

pub var tab = Tab.conflicts
pub var selected: CompanyId? = none

pub fn open(wanted: Tab) {
  @tab = wanted

  // On a phone, the tabs are below the outline.
  Window.scroll_to("work")
}

pub fn select(company: CompanyId) { @selected = company }

pub fn show_company(company: CompanyId) {
  select(company)
  open(:company)
}
