// Steps and readings that several page tests share.
import json
import test_tabs { BrowserTab, css, open_tab, role }
import ../rules/register { Register }

pub fn open_on(register: Register) -> BrowserTab {
  tab = open_tab("/")
  tab.store(:unsent, "register", json.encode(register))
  tab.reload()
  tab
}

pub fn row(name: Str) -> Text { css(".company-row .name", text: name) }

pub fn verdict_of(tab: BrowserTab) -> Text { tab.texts(css(".verdict strong")).join("") }

pub fn headlines(tab: BrowserTab) -> List<Text> { tab.texts(css(".finding header")) }

pub fn alerts(tab: BrowserTab) -> List<Text> { tab.texts(css(".alert")) }

pub fn choose(tab: BrowserTab, item: Str) {
  tab.click("Register")
  tab.click(item)
}

pub fn add_company(tab: BrowserTab, name: Str, owner: Str) {
  tab.click("Add company")
  tab.type("Name", name)
  tab.type("Held by", owner)
  tab.click("Add")
}

pub fn pick(tab: BrowserTab, field: Str, name: Str) {
  tab.type(field, name.first_bytes(5))
  tab.click(role(:option, name))
}

pub fn propose_matter(tab: BrowserTab, client: Str, opponent: Str) {
  tab.click("New matter")
  tab.type("Client 1", client)
  tab.type("Opponent 1", opponent)
  tab.press("escape")
}
