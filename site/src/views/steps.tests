// Steps and readings that several page tests share.
import test_tabs { BrowserTab, css, role }

pub fn row(name: Str) -> Text { css(".company-row .name", text: name) }

pub fn verdict_of(tab: BrowserTab) -> Text { tab.texts(css(".verdict strong")).join("") }

pub fn headlines(tab: BrowserTab) -> List<Text> { tab.texts(css(".finding header")) }

pub fn alerts(tab: BrowserTab) -> List<Text> { tab.texts(css(".alert")) }

pub fn choose(tab: BrowserTab, item: Str) {
  tab.click("Register")
  tab.click(item)
}

pub fn pick(tab: BrowserTab, field: Str, name: Str) {
  tab.type(field, name.first_bytes(5))
  tab.click(role(:option, name))
}

pub fn propose_matter(tab: BrowserTab, client: Str, opponent: Str) {
  tab.click("New matter")
  tab.type("Client 1", client)
  tab.type("Opponent 1", opponent)
  tab.press("escape")
}
