// Steps and readings that several page tests share.
import json
import test_tabs { BrowserTab, css, open_tab, role }
import ../rules/helpers { date, sale }
import ../rules/register { Register }
import ../state/sample { sample_register }

pub const changed_elsewhere =
  "Another tab has changed this since you opened it. Open it again to see the change."

// Independent holders have had all of each added company since 2018.
pub fn sample_and(added: [Str]) -> Register {
  var register = sample_register(date("2027-03-01"))
  for name in added {
    _ = register.add_company(name)
    register.record(sale(register, "2018-01-01", "untraced", "independent", 100, name))
  }

  register
}

pub fn open_on(register: Register) -> BrowserTab {
  tab = open_tab("/")
  tab.store(:unsent, "register", json.encode(register))
  tab.reload()
  tab
}

pub fn row(name: Str) -> Text { css(".company-row .name", text: name) }

pub fn verdict_of(tab: BrowserTab) -> Text { tab.texts(css(".verdict strong")).join("") }

pub fn headlines(tab: BrowserTab) -> List<Text> { tab.texts(css(".finding header")) }

pub fn alerts(tab: BrowserTab) -> List<Text> { tab.texts(css(".alert")) }

pub fn choose(tab: BrowserTab, item: Str) {
  tab.click("Register")
  tab.click(item)
}

pub fn add_company(tab: BrowserTab, name: Str, owner: Str) {
  tab.click("Add company")
  tab.type("Name", name)
  tab.type("Held by", owner)
  tab.click("Add")
}

pub fn give_former_name(tab: BrowserTab, company: Str, name: Str) {
  tab.click(row(company))
  tab.click("Edit names")
  tab.click("Add a former name")
  tab.type("Former name 1", name)
  tab.click("Save")
}

pub fn pick(tab: BrowserTab, field: Str, name: Str) {
  tab.type(field, name.first_bytes(5))
  tab.click(role(:option, name))
}

pub fn propose_matter(tab: BrowserTab, client: Str, opponent: Str) {
  tab.click("New matter")
  tab.type("Client 1", client)
  tab.type("Opponent 1", opponent)
  tab.press("escape")
}
