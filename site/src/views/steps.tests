// Steps and readings that several page tests share.
import json
import test_tabs { BrowserTab, css, open_tab, role }
import ../rules/helpers { add_independent, date }
import ../rules/register { Register }
import ../state/sample { sample_register }

pub const changed_elsewhere =
  "Another tab has changed this since you opened it. Open it again to see the change."

// Independent holders have had all of each added company since that day.
pub fn sample_and(added: [Str], since: Str = "2018-01-01") -> Register {
  var register = sample_register(date("2027-03-01"))
  add_independent(edit register, added, since)
  register
}

pub fn open_on(register: Register) -> BrowserTab {
  tab = open_tab("/")
  tab.store(:unsent, "register", json.encode(register))
  tab.reload()
  tab
}

pub fn row(name: Str) -> Text { css(".company-row .name", text: name) }

pub fn verdict_of(tab: BrowserTab) -> Text { tab.texts(css(".verdict strong")).join("") }

pub fn headlines(tab: BrowserTab) -> List<Text> { tab.texts(css(".finding header")) }

pub fn alerts(tab: BrowserTab) -> List<Text> { tab.texts(css(".alert")) }

pub fn choose(tab: BrowserTab, item: Str) {
  tab.click("Register")
  tab.click(item)
}

// Without an owner, the form leaves its shares untraced.
pub fn add_company(tab: BrowserTab, name: Str, owner: Str? = none) {
  tab.click("Add company")
  tab.type("Name", name)
  if owner is some(holder) { tab.type("Held by", holder) }
  tab.click("Add")
}

pub fn give_former_name(tab: BrowserTab, company: Str, name: Str) {
  tab.click(row(company))
  tab.click("Edit names")
  tab.click("Add a former name")
  tab.type("Former name 1", name)
  tab.click("Save")
}

pub fn pick(tab: BrowserTab, field: Str, name: Str) {
  tab.type(field, name.first_bytes(5))
  tab.click(role(:option, name))
}

pub fn propose_matter(tab: BrowserTab, client: Str, opponent: Str) {
  tab.click("New matter")
  tab.type("Client 1", client)
  tab.type("Opponent 1", opponent)
  tab.press("escape")
}

pub fn read_on(tab: BrowserTab, day: Str) {
  tab.type("As of", day)
  tab.click("Conflicts")
}

// `deal` is as its row's button names it, such as "25% to Northquay Ports Ltd on Oct 5, 2026".
pub fn begin_moving(tab: BrowserTab, company: Str, deal: Str, day: Str) {
  tab.click(row(company))
  tab.click("Change the date of {deal}")
  tab.type("Completes on", day)
}

pub fn move(tab: BrowserTab, company: Str, deal: Str, day: Str) {
  begin_moving(tab, company, deal, day)
  tab.click("Save")
}

pub const control = "Control is more than (%)"

pub fn set_threshold(tab: BrowserTab, field: Str, text: Str) {
  tab.click("Thresholds")
  tab.type(field, text)
  tab.click("Apply")
  tab.click("Conflicts")
}
